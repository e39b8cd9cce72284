plate,well,type,sample_id,group,standard
1,A1,standard,,,1
1,B1,standard,,,2
1,C1,standard,,,3
1,D1,standard,,,4
1,E1,standard,,,5
1,F1,standard,,,6
1,G1,standard,,,7
1,H1,blank,,,
1,A2,standard,,,1
1,B2,standard,,,2
1,C2,standard,,,3
1,D2,standard,,,4
1,E2,standard,,,5
1,F2,standard,,,6
1,G2,standard,,,7
1,H2,blank,,,
1,A3,sample,S2,IL-6,
1,B3,sample,S51,IL–6,
1,C3,sample,S38,IL-6,
1,D3,sample,S71,IL–6,
1,E3,sample,S19,IL-6,
1,F3,sample,S57,IL–6,
1,G3,sample,S16,IL-6,
1,H3,sample,S74,IL–6,
1,A4,sample,S55,IL–6,
1,B4,sample,S31,IL-6,
1,C4,sample,S43,IL–6,
1,D4,sample,S21,IL-6,
1,E4,sample,S61,IL–6,
1,F4,sample,S4,IL-6,
1,G4,sample,S70,IL–6,
1,H4,sample,S28,IL-6,
1,A5,sample,S5,IL-6,
1,B5,sample,S77,IL–6,
1,C5,sample,S10,IL-6,
1,D5,sample,S72,IL–6,
1,E5,sample,S22,IL-6,
1,F5,sample,S54,IL–6,
1,G5,sample,S33,IL-6,
1,H5,sample,S58,IL–6,
1,A6,sample,S47,IL–6,
1,B6,sample,S26,IL-6,
1,C6,sample,S68,IL–6,
1,D6,sample,S3,IL-6,
1,E6,sample,S44,IL–6,
1,F6,sample,S20,IL-6,
1,G6,sample,S42,IL–6,
1,H6,sample,S29,IL-6,
1,A7,sample,S30,IL-6,
1,B7,sample,S46,IL–6,
1,C7,sample,S32,IL-6,
1,D7,sample,S48,IL–6,
1,E7,sample,S34,IL-6,
1,F7,sample,S79,IL–6,
1,G7,sample,S9,IL-6,
1,H7,sample,S59,IL–6,
1,A8,sample,S40,IL–6,
1,B8,sample,S11,IL-6,
1,C8,sample,S78,IL–6,
1,D8,sample,S13,IL-6,
1,E8,sample,S49,IL–6,
1,F8,sample,S18,IL-6,
1,G8,sample,S41,IL–6,
1,H8,sample,S25,IL-6,
1,A9,sample,S17,IL-6,
1,B9,sample,S69,IL–6,
1,C9,sample,S0,IL-6,
1,D9,sample,S63,IL–6,
1,E9,sample,S37,IL-6,
1,F9,sample,S56,IL–6,
1,G9,sample,S1,IL-6,
1,H9,sample,S75,IL–6,
1,A10,sample,S65,IL–6,
1,B10,sample,S24,IL-6,
1,C10,sample,S45,IL–6,
1,D10,sample,S6,IL-6,
1,E10,sample,S60,IL–6,
1,F10,sample,S27,IL-6,
1,G10,sample,S76,IL–6,
1,H10,sample,S39,IL-6,
1,A11,sample,S36,IL-6,
1,B11,sample,S64,IL–6,
1,C11,sample,S23,IL-6,
1,D11,sample,S52,IL–6,
1,E11,sample,S35,IL-6,
1,F11,sample,S73,IL–6,
1,G11,sample,S15,IL-6,
1,H11,sample,S53,IL–6,
1,A12,sample,S67,IL–6,
1,B12,sample,S8,IL-6,
1,C12,sample,S66,IL–6,
1,D12,sample,S12,IL-6,
1,E12,sample,S50,IL–6,
1,F12,sample,S7,IL-6,
1,G12,sample,S62,IL–6,
1,H12,sample,S14,IL-6,
