012 Riverside Club Rapid
062 7
001    1      Hale, Ingrid                      2105                             2.5       0005 w 1  0002 b =  0003 w 1
001    2      Okafor, Chidi                     1988                             2.0       0006 b 1  0001 w =  0000 - H
001    3      Müller, Jonas                     1874                             2.0       0004 w +  0007 b 1  0001 b 0
001    4      Brandt, Pia                       1790                             0.0       0003 b -
001    5      Silva, Rui                        1702                             1.5       0001 b 0  0006 w 1  0007 b =
001    6      Novak, Eva                        1655                             1.0       0002 w 0  0005 b 0  0000 - U
001    7      Tan, Mei                                                           1.5       0000 - U  0003 w 0  0005 w =
