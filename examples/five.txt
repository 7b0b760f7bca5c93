# A petite for five players, with a rash announcement of a slam.
dealer: 5
taker: 4
contract: petite
slam: yes
called: KD
hand 1: 4S 6S 5D 7D ND KD 3C 4C 7C 10C JC NC T4 T8 T12
hand 2: 8S NS QS KS 5H 7H 8H 9H QH 4D 2C T1 T2 T3 T19
hand 3: 7S 2H 4H 10H NH KH 1D 8D 9D JD 5C QC T15 T16 EX
hand 4: 1S 3S 5S JS 1H 6H 10D 1C 8C T6 T7 T9 T11 T13 T18
hand 5: 2S 9S 10S 3H JH 2D 6D QD 6C 9C KC T5 T10 T17 T21
dog: 3D T14 T20
discard: 3S 1H 1C
trick 1: T9 T10 T12 T19 T15
trick 2: T2 T16 T18 T21 T4
trick 3: JH T8 5H 2H 6H
trick 4: 10C 2C QC 8C KC
trick 5: 2D KD 4D 1D 3D
trick 6: 6S KS EX 1S 2S
trick 7: 8H KH T6 3H 3C
trick 8: T13 T17 4S T1 4H
trick 9: QD 5D T3 8D 10D
trick 10: 9H NH T7 T5 4C
trick 11: T14 6D 7D 7H 5C
trick 12: T11 6C 7C 8S 7S
trick 13: JS 9S JC QS 9D
trick 14: QH 10H T20 9C ND
trick 15: 5S 10S NC NS JD
