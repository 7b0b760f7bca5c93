Player 5 dealt. Player 4 took a petite, and announced a slam.
The taker called KD, and played with player 1.

Player 1  4S 6S | 5D 7D ND KD | 3C 4C 7C 10C JC NC | T4 T8 T12
Player 2  8S NS QS KS | 5H 7H 8H 9H QH | 4D | 2C | T1 T2 T3 T19
Player 3  7S | 2H 4H 10H NH KH | 1D 8D 9D JD | 5C QC | T15 T16 | EX
Player 4  1S 3S 5S JS | 1H 6H | 10D | 1C 8C | T6 T7 T9 T11 T13 T18
Player 5  2S 9S 10S | 3H JH | 2D 6D QD | 6C 9C KC | T5 T10 T17 T21
Dog       3D | T14 T20
Discard   3S | 1H | 1C

Trick     Player 1  Player 2  Player 3  Player 4  Player 5  Won by
1          T12*      T19*      T15      >T9        T10      player 2
2          T4       >T2        T16       T18       T21*     player 5
3          T8*       5H        2H        6H*      >JH       player 1
4         >10C       2C*       QC        8C*       KC       player 5
5          KD        4D*       1D        3D       >2D       player 1
6         >6S        KS        EX        1S        2S       player 2
7          3C       >8H        KH        T6        3H*      player 4
8          4S        T1        4H       >T13       T17*     player 5
9          5D        T3*       8D        10D*     >QD       player 2
10         4C       >9H        NH        T7        T5*      player 4
11         7D        7H        5C       >T14       6D       player 4
12         7C        8S        7S       >T11       6C       player 4
13         JC        QS        9D       >JS        9S       player 2
14         ND       >QH        10H*      T20*      9C       player 4
15         NC*       NS*       JD*      >5S*       10S*     player 2

> led    * the only legal card

The taker's side has 35 points, and the defenders have 56 points.
With 0 oudlers, it needed 56, so the contract is lost by 21.

Contract        -46   (25 + 21) x 1
Petit au bout     0
Handfuls          0
Slam           -200
Value          -246

Scores: -246 +246 +246 -492 +246
