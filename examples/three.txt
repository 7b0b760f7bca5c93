# A garde sans for three players.
dealer: 2
taker: 2
contract: garde sans
hand 1: 2S 3S 6S 8S 2H 3H 6H 8H 9H 10H NH KH 2D 9D 10D JD 3C 9C QC T3 T14 T16 T18 T19
hand 2: 10S QS 5H 1D 3D 6D 7D 8D QD KD 1C 2C JC NC T1 T2 T6 T7 T8 T13 T15 T20 T21 EX
hand 3: 1S 5S 7S 9S JS NS KS 1H 4H 7H JH QH ND 5C 6C 7C 8C 10C KC T5 T9 T10 T11 T17
dog: 4S 4D 5D 4C T4 T12
trick 1: 1S 8S QS
trick 2: NC KC 3C
trick 3: 7C QC 1C
trick 4: T18 T20 T5
trick 5: QD ND 2D
trick 6: T15 T17 T19
trick 7: 9C JC 5C
trick 8: T1 T9 T14
trick 9: 6S 10S KS
trick 10: JH KH EX
trick 11: 8H 5H QH
trick 12: NS 2S T2
trick 13: 6D T10 9D
trick 14: 9S 3S T6
trick 15: 7D T11 10D
trick 16: 10C T3 2C
trick 17: 9H T7 1H
trick 18: KD 4H JD
trick 19: 3D 5S T16
trick 20: 10H T8 7H
trick 21: 8D 6C 2H
trick 22: 1D 7S 3H
trick 23: T21 8C 6H
trick 24: T13 JS NH
