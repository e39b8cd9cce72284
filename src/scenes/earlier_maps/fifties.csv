plate,well,type,sample_id,group,standard
1,A1,standard,,,1
1,B1,standard,,,2
1,C1,standard,,,3
1,D1,standard,,,4
1,E1,standard,,,5
1,F1,standard,,,6
1,G1,standard,,,7
1,H1,blank,,,
1,A2,standard,,,1
1,B2,standard,,,2
1,C2,standard,,,3
1,D2,standard,,,4
1,E2,standard,,,5
1,F2,standard,,,6
1,G2,standard,,,7
1,H2,blank,,,
1,A3,sample,g0-46,g0,
1,B3,sample,g1-38,g1,
1,C3,sample,g3-15,g3,
1,D3,sample,g1-49,g1,
1,E3,sample,g0-14,g0,
1,F3,sample,g2-14,g2,
1,G3,sample,g3-43,g3,
1,H3,sample,g2-42,g2,
1,A4,sample,g3-18,g3,
1,B4,sample,g2-23,g2,
1,C4,sample,g0-18,g0,
1,D4,sample,g2-28,g2,
1,E4,empty,,,
1,F4,sample,g1-5,g1,
1,G4,empty,,,
1,H4,sample,g0-11,g0,
1,A5,sample,g1-11,g1,
1,B5,sample,g0-26,g0,
1,C5,empty,,,
1,D5,sample,g3-2,g3,
1,E5,sample,g0-9,g0,
1,F5,sample,g3-26,g3,
1,G5,sample,g2-26,g2,
1,H5,sample,g1-3,g1,
1,A6,sample,g3-46,g3,
1,B6,sample,g2-45,g2,
1,C6,sample,g1-31,g1,
1,D6,sample,g2-11,g2,
1,E6,sample,g1-12,g1,
1,F6,empty,,,
1,G6,sample,g0-36,g0,
1,H6,sample,g3-36,g3,
1,A7,sample,g2-24,g2,
1,B7,sample,g0-39,g0,
1,C7,sample,g3-38,g3,
1,D7,sample,g0-32,g0,
1,E7,empty,,,
1,F7,sample,g2-8,g2,
1,G7,sample,g1-24,g1,
1,H7,sample,g2-21,g2,
1,A8,empty,,,
1,B8,sample,g1-43,g1,
1,C8,empty,,,
1,D8,sample,g1-14,g1,
1,E8,sample,g3-47,g3,
1,F8,empty,,,
1,G8,sample,g0-12,g0,
1,H8,sample,g3-30,g3,
1,A9,sample,g2-46,g2,
1,B9,sample,g3-16,g3,
1,C9,sample,g2-1,g2,
1,D9,empty,,,
1,E9,sample,g0-41,g0,
1,F9,sample,g1-20,g1,
1,G9,sample,g2-5,g2,
1,H9,sample,g1-41,g1,
1,A10,sample,g0-17,g0,
1,B10,empty,,,
1,C10,sample,g0-16,g0,
1,D10,sample,g2-27,g2,
1,E10,sample,g3-20,g3,
1,F10,empty,,,
1,G10,sample,g3-29,g3,
1,H10,sample,g0-22,g0,
1,A11,sample,g1-26,g1,
1,B11,sample,g3-21,g3,
1,C11,sample,g1-23,g1,
1,D11,sample,g3-9,g3,
1,E11,sample,g1-40,g1,
1,F11,sample,g0-7,g0,
1,G11,sample,g2-6,g2,
1,H11,empty,,,
1,A12,sample,g3-4,g3,
1,B12,sample,g2-4,g2,
1,C12,sample,g0-0,g0,
1,D12,sample,g2-29,g2,
1,E12,empty,,,
1,F12,sample,g3-41,g3,
1,G12,sample,g1-33,g1,
1,H12,sample,g0-35,g0,
2,A1,standard,,,1
2,B1,standard,,,2
2,C1,standard,,,3
2,D1,standard,,,4
2,E1,standard,,,5
2,F1,standard,,,6
2,G1,standard,,,7
2,H1,blank,,,
2,A2,standard,,,1
2,B2,standard,,,2
2,C2,standard,,,3
2,D2,standard,,,4
2,E2,standard,,,5
2,F2,standard,,,6
2,G2,standard,,,7
2,H2,blank,,,
2,A3,sample,g3-3,g3,
2,B3,sample,g2-0,g2,
2,C3,sample,g0-21,g0,
2,D3,sample,g1-42,g1,
2,E3,sample,g0-28,g0,
2,F3,sample,g1-1,g1,
2,G3,sample,g3-48,g3,
2,H3,sample,g1-19,g1,
2,A4,sample,g0-13,g0,
2,B4,sample,g1-44,g1,
2,C4,sample,g2-13,g2,
2,D4,sample,g3-40,g3,
2,E4,sample,g2-34,g2,
2,F4,empty,,,
2,G4,sample,g2-15,g2,
2,H4,sample,g0-8,g0,
2,A5,empty,,,
2,B5,sample,g2-16,g2,
2,C5,sample,g3-31,g3,
2,D5,sample,g0-1,g0,
2,E5,sample,g1-30,g1,
2,F5,empty,,,
2,G5,sample,g3-44,g3,
2,H5,empty,,,
2,A6,sample,g0-24,g0,
2,B6,sample,g3-39,g3,
2,C6,sample,g1-13,g1,
2,D6,empty,,,
2,E6,sample,g3-35,g3,
2,F6,sample,g2-17,g2,
2,G6,sample,g0-3,g0,
2,H6,sample,g1-4,g1,
2,A7,sample,g1-37,g1,
2,B7,sample,g2-10,g2,
2,C7,sample,g0-2,g0,
2,D7,sample,g2-38,g2,
2,E7,sample,g0-30,g0,
2,F7,sample,g1-21,g1,
2,G7,sample,g2-18,g2,
2,H7,sample,g3-25,g3,
2,A8,sample,g2-19,g2,
2,B8,sample,g3-6,g3,
2,C8,empty,,,
2,D8,sample,g1-25,g1,
2,E8,sample,g3-28,g3,
2,F8,empty,,,
2,G8,sample,g0-38,g0,
2,H8,empty,,,
2,A9,sample,g1-36,g1,
2,B9,sample,g0-47,g0,
2,C9,empty,,,
2,D9,sample,g2-32,g2,
2,E9,empty,,,
2,F9,sample,g1-48,g1,
2,G9,sample,g3-34,g3,
2,H9,empty,,,
2,A10,sample,g2-44,g2,
2,B10,sample,g3-33,g3,
2,C10,sample,g1-35,g1,
2,D10,sample,g0-49,g0,
2,E10,sample,g3-27,g3,
2,F10,sample,g2-47,g2,
2,G10,sample,g0-45,g0,
2,H10,sample,g2-22,g2,
2,A11,sample,g3-10,g3,
2,B11,sample,g0-48,g0,
2,C11,sample,g2-25,g2,
2,D11,sample,g3-42,g3,
2,E11,sample,g1-6,g1,
2,F11,empty,,,
2,G11,sample,g1-47,g1,
2,H11,sample,g3-5,g3,
2,A12,sample,g2-40,g2,
2,B12,sample,g1-32,g1,
2,C12,empty,,,
2,D12,sample,g0-6,g0,
2,E12,sample,g2-3,g2,
2,F12,sample,g3-12,g3,
2,G12,sample,g0-33,g0,
2,H12,sample,g1-34,g1,
3,A1,standard,,,1
3,B1,standard,,,2
3,C1,standard,,,3
3,D1,standard,,,4
3,E1,standard,,,5
3,F1,standard,,,6
3,G1,standard,,,7
3,H1,blank,,,
3,A2,standard,,,1
3,B2,standard,,,2
3,C2,standard,,,3
3,D2,standard,,,4
3,E2,standard,,,5
3,F2,standard,,,6
3,G2,standard,,,7
3,H2,blank,,,
3,A3,sample,g1-45,g1,
3,B3,sample,g3-14,g3,
3,C3,sample,g0-27,g0,
3,D3,sample,g1-27,g1,
3,E3,sample,g0-5,g0,
3,F3,sample,g2-41,g2,
3,G3,sample,g1-16,g1,
3,H3,sample,g3-24,g3,
3,A4,sample,g0-20,g0,
3,B4,sample,g1-8,g1,
3,C4,sample,g2-49,g2,
3,D4,empty,,,
3,E4,sample,g3-32,g3,
3,F4,empty,,,
3,G4,sample,g0-42,g0,
3,H4,sample,g2-48,g2,
3,A5,sample,g2-43,g2,
3,B5,sample,g3-7,g3,
3,C5,sample,g0-4,g0,
3,D5,sample,g1-28,g1,
3,E5,sample,g2-36,g2,
3,F5,empty,,,
3,G5,sample,g1-0,g1,
3,H5,empty,,,
3,A6,sample,g3-49,g3,
3,B6,sample,g1-39,g1,
3,C6,sample,g2-9,g2,
3,D6,sample,g0-34,g0,
3,E6,sample,g3-8,g3,
3,F6,sample,g0-44,g0,
3,G6,sample,g3-0,g3,
3,H6,sample,g2-20,g2,
3,A7,empty,,,
3,B7,sample,g0-31,g0,
3,C7,empty,,,
3,D7,sample,g3-11,g3,
3,E7,empty,,,
3,F7,sample,g2-7,g2,
3,G7,sample,g1-29,g1,
3,H7,sample,g0-25,g0,
3,A8,sample,g0-43,g0,
3,B8,sample,g2-37,g2,
3,C8,sample,g1-18,g1,
3,D8,sample,g2-33,g2,
3,E8,sample,g1-17,g1,
3,F8,sample,g0-19,g0,
3,G8,sample,g3-13,g3,
3,H8,empty,,,
3,A9,sample,g1-15,g1,
3,B9,sample,g3-1,g3,
3,C9,sample,g0-29,g0,
3,D9,sample,g3-37,g3,
3,E9,sample,g0-15,g0,
3,F9,empty,,,
3,G9,sample,g2-12,g2,
3,H9,sample,g1-22,g1,
3,A10,empty,,,
3,B10,sample,g2-31,g2,
3,C10,empty,,,
3,D10,sample,g1-2,g1,
3,E10,empty,,,
3,F10,sample,g3-17,g3,
3,G10,sample,g0-37,g0,
3,H10,empty,,,
3,A11,sample,g1-7,g1,
3,B11,sample,g0-40,g0,
3,C11,sample,g3-45,g3,
3,D11,sample,g2-39,g2,
3,E11,sample,g1-9,g1,
3,F11,sample,g2-35,g2,
3,G11,sample,g1-10,g1,
3,H11,sample,g3-22,g3,
3,A12,sample,g3-19,g3,
3,B12,sample,g2-2,g2,
3,C12,sample,g1-46,g1,
3,D12,sample,g0-10,g0,
3,E12,sample,g3-23,g3,
3,F12,empty,,,
3,G12,sample,g0-23,g0,
3,H12,sample,g2-30,g2,
