# A garde for four players.
dealer: 1
taker: 3
contract: garde
hand 1: 1S 3H 7H JH 1D 3D 4D 5D JD ND 3C 6C 7C T3 T5 T7 T15 EX
hand 2: 2S JS KS 4H 8H 9H 10H 2D 6D 1C 2C 4C 10C T6 T10 T16 T19 T21
hand 3: 3S 9S 1H 5H NH QH 7D 10D QD 8C QC T1 T2 T4 T8 T17 T18 T20
hand 4: 4S 5S 6S 8S NS QS 2H KH 8D 9D 5C JC NC KC T9 T11 T12 T14
dog: 7S 10S 6H KD 9C T13
discard: 9S 5H 6H NH QH 8C
trick 1: T6 T8 T9 T15
trick 2: 3C 10C QC KC
trick 3: 6S 1S KS 3S
trick 4: T10 T13 T14 T3
trick 5: JC 6C 1C 9C
trick 6: QS T5 2S 7S
trick 7: 3H 10H 1H KH
trick 8: T11 EX T16 T17
trick 9: QD 8D 1D 2D
trick 10: T4 T12 T7 T19
trick 11: 8H T1 2H 7H
trick 12: 7D 9D ND 6D
trick 13: 7C 2C T2 5C
trick 14: 10D 4S JD T21
trick 15: 4H T18 5S JH
trick 16: KD 8S 3D 4C
trick 17: T20 NS 4D 9H
trick 18: 10S NC 5D JS
