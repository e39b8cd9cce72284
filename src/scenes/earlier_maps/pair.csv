plate,well,type,sample_id,group,standard
1,A1,standard,,,1
1,B1,standard,,,2
1,C1,standard,,,3
1,D1,standard,,,4
1,E1,standard,,,5
1,F1,standard,,,6
1,G1,standard,,,7
1,H1,blank,,,
1,A2,standard,,,1
1,B2,standard,,,2
1,C2,standard,,,3
1,D2,standard,,,4
1,E2,standard,,,5
1,F2,standard,,,6
1,G2,standard,,,7
1,H2,blank,,,
1,A3,sample,S2,AA,
1,B3,empty,,,
1,C3,empty,,,
1,D3,empty,,,
1,E3,empty,,,
1,F3,empty,,,
1,G3,empty,,,
1,H3,empty,,,
1,A4,empty,,,
1,B4,empty,,,
1,C4,empty,,,
1,D4,empty,,,
1,E4,empty,,,
1,F4,empty,,,
1,G4,empty,,,
1,H4,empty,,,
1,A5,empty,,,
1,B5,empty,,,
1,C5,empty,,,
1,D5,empty,,,
1,E5,empty,,,
1,F5,empty,,,
1,G5,empty,,,
1,H5,empty,,,
1,A6,empty,,,
1,B6,empty,,,
1,C6,empty,,,
1,D6,empty,,,
1,E6,empty,,,
1,F6,empty,,,
1,G6,empty,,,
1,H6,empty,,,
1,A7,empty,,,
1,B7,empty,,,
1,C7,empty,,,
1,D7,empty,,,
1,E7,empty,,,
1,F7,empty,,,
1,G7,empty,,,
1,H7,empty,,,
1,A8,empty,,,
1,B8,empty,,,
1,C8,empty,,,
1,D8,sample,S1,AA,
1,E8,empty,,,
1,F8,empty,,,
1,G8,empty,,,
1,H8,empty,,,
1,A9,empty,,,
1,B9,empty,,,
1,C9,empty,,,
1,D9,empty,,,
1,E9,empty,,,
1,F9,empty,,,
1,G9,empty,,,
1,H9,empty,,,
1,A10,empty,,,
1,B10,empty,,,
1,C10,empty,,,
1,D10,empty,,,
1,E10,empty,,,
1,F10,empty,,,
1,G10,empty,,,
1,H10,empty,,,
1,A11,empty,,,
1,B11,empty,,,
1,C11,empty,,,
1,D11,empty,,,
1,E11,empty,,,
1,F11,empty,,,
1,G11,empty,,,
1,H11,empty,,,
1,A12,empty,,,
1,B12,empty,,,
1,C12,empty,,,
1,D12,empty,,,
1,E12,empty,,,
1,F12,empty,,,
1,G12,empty,,,
1,H12,empty,,,
