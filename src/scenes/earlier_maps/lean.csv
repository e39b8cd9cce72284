plate,well,type,sample_id,group,standard
1,A1,standard,,,1
1,B1,standard,,,2
1,C1,standard,,,3
1,D1,standard,,,4
1,E1,standard,,,5
1,F1,standard,,,6
1,G1,standard,,,7
1,H1,blank,,,
1,A2,standard,,,1
1,B2,standard,,,2
1,C2,standard,,,3
1,D2,standard,,,4
1,E2,standard,,,5
1,F2,standard,,,6
1,G2,standard,,,7
1,H2,blank,,,
1,A3,sample,g0-95,g0,
1,B3,sample,g1-48,g1,
1,C3,sample,g0-258,g0,
1,D3,sample,g1-111,g1,
1,E3,sample,g0-67,g0,
1,F3,sample,g1-23,g1,
1,G3,sample,g0-231,g0,
1,H3,sample,g2-167,g2,
1,A4,sample,g2-175,g2,
1,B4,sample,g0-232,g0,
1,C4,sample,g2-31,g2,
1,D4,sample,g0-100,g0,
1,E4,sample,g2-13,g2,
1,F4,sample,g0-320,g0,
1,G4,sample,g1-60,g1,
1,H4,sample,g0-74,g0,
1,A5,sample,g0-312,g0,
1,B5,sample,g1-190,g1,
1,C5,sample,g0-350,g0,
1,D5,sample,g1-95,g1,
1,E5,sample,g0-0,g0,
1,F5,sample,g2-29,g2,
1,G5,sample,g0-277,g0,
1,H5,sample,g2-194,g2,
1,A6,sample,g2-163,g2,
1,B6,sample,g0-88,g0,
1,C6,sample,g2-81,g2,
1,D6,sample,g0-93,g0,
1,E6,sample,g1-182,g1,
1,F6,sample,g0-42,g0,
1,G6,sample,g1-150,g1,
1,H6,sample,g0-72,g0,
1,A7,sample,g0-351,g0,
1,B7,sample,g1-28,g1,
1,C7,sample,g0-299,g0,
1,D7,sample,g2-21,g2,
1,E7,sample,g0-278,g0,
1,F7,sample,g2-151,g2,
1,G7,sample,g0-36,g0,
1,H7,sample,g1-39,g1,
1,A8,sample,g1-99,g1,
1,B8,sample,g0-340,g0,
1,C8,sample,g2-68,g2,
1,D8,sample,g0-326,g0,
1,E8,sample,g1-88,g1,
1,F8,sample,g0-31,g0,
1,G8,sample,g2-207,g2,
1,H8,sample,g0-295,g0,
1,A9,sample,g0-336,g0,
1,B9,sample,g2-90,g2,
1,C9,sample,g0-329,g0,
1,D9,sample,g1-92,g1,
1,E9,sample,g2-184,g2,
1,F9,sample,g1-9,g1,
1,G9,sample,g0-261,g0,
1,H9,sample,g1-84,g1,
1,A10,sample,g1-209,g1,
1,B10,sample,g0-52,g0,
1,C10,sample,g2-177,g2,
1,D10,sample,g0-6,g0,
1,E10,sample,g1-170,g1,
1,F10,sample,g0-8,g0,
1,G10,sample,g2-55,g2,
1,H10,sample,g0-13,g0,
1,A11,sample,g0-103,g0,
1,B11,sample,g2-6,g2,
1,C11,sample,g0-192,g0,
1,D11,sample,g1-172,g1,
1,E11,sample,g2-120,g2,
1,F11,sample,g1-77,g1,
1,G11,sample,g0-84,g0,
1,H11,sample,g2-71,g2,
1,A12,sample,g1-160,g1,
1,B12,sample,g0-102,g0,
1,C12,sample,g2-161,g2,
1,D12,sample,g0-287,g0,
1,E12,sample,g1-218,g1,
1,F12,sample,g2-96,g2,
1,G12,sample,g1-89,g1,
1,H12,sample,g0-341,g0,
2,A1,standard,,,1
2,B1,standard,,,2
2,C1,standard,,,3
2,D1,standard,,,4
2,E1,standard,,,5
2,F1,standard,,,6
2,G1,standard,,,7
2,H1,blank,,,
2,A2,standard,,,1
2,B2,standard,,,2
2,C2,standard,,,3
2,D2,standard,,,4
2,E2,standard,,,5
2,F2,standard,,,6
2,G2,standard,,,7
2,H2,blank,,,
2,A3,sample,g0-12,g0,
2,B3,sample,g2-34,g2,
2,C3,sample,g0-28,g0,
2,D3,sample,g1-110,g1,
2,E3,sample,g0-66,g0,
2,F3,sample,g2-20,g2,
2,G3,sample,g0-223,g0,
2,H3,sample,g2-124,g2,
2,A4,sample,g1-67,g1,
2,B4,sample,g0-53,g0,
2,C4,sample,g2-9,g2,
2,D4,sample,g0-51,g0,
2,E4,sample,g2-17,g2,
2,F4,sample,g0-321,g0,
2,G4,sample,g1-166,g1,
2,H4,sample,g0-22,g0,
2,A5,sample,g0-160,g0,
2,B5,sample,g1-15,g1,
2,C5,sample,g0-109,g0,
2,D5,sample,g1-144,g1,
2,E5,sample,g0-207,g0,
2,F5,sample,g1-108,g1,
2,G5,sample,g0-129,g0,
2,H5,sample,g2-10,g2,
2,A6,sample,g2-162,g2,
2,B6,sample,g0-294,g0,
2,C6,sample,g1-38,g1,
2,D6,sample,g0-368,g0,
2,E6,sample,g2-118,g2,
2,F6,sample,g0-289,g0,
2,G6,sample,g2-43,g2,
2,H6,sample,g0-369,g0,
2,A7,sample,g0-65,g0,
2,B7,sample,g2-158,g2,
2,C7,sample,g0-343,g0,
2,D7,sample,g2-117,g2,
2,E7,sample,g0-99,g0,
2,F7,sample,g1-216,g1,
2,G7,sample,g0-175,g0,
2,H7,sample,g1-118,g1,
2,A8,sample,g1-70,g1,
2,B8,sample,g0-264,g0,
2,C8,sample,g1-18,g1,
2,D8,sample,g0-210,g0,
2,E8,sample,g1-106,g1,
2,F8,sample,g0-205,g0,
2,G8,sample,g2-198,g2,
2,H8,sample,g0-226,g0,
2,A9,sample,g0-161,g0,
2,B9,sample,g1-85,g1,
2,C9,sample,g0-362,g0,
2,D9,sample,g2-178,g2,
2,E9,sample,g0-152,g0,
2,F9,sample,g2-186,g2,
2,G9,sample,g0-255,g0,
2,H9,sample,g2-204,g2,
2,A10,sample,g2-94,g2,
2,B10,sample,g0-209,g0,
2,C10,sample,g2-149,g2,
2,D10,sample,g0-206,g0,
2,E10,sample,g1-139,g1,
2,F10,sample,g0-271,g0,
2,G10,sample,g1-82,g1,
2,H10,sample,g0-361,g0,
2,A11,sample,g0-245,g0,
2,B11,sample,g1-58,g1,
2,C11,sample,g0-94,g0,
2,D11,sample,g1-143,g1,
2,E11,sample,g2-82,g2,
2,F11,sample,g1-51,g1,
2,G11,sample,g2-28,g2,
2,H11,sample,g1-45,g1,
2,A12,sample,g1-3,g1,
2,B12,sample,g0-54,g0,
2,C12,sample,g2-49,g2,
2,D12,sample,g0-263,g0,
2,E12,sample,g1-27,g1,
2,F12,sample,g0-363,g0,
2,G12,sample,g1-155,g1,
2,H12,sample,g2-89,g2,
3,A1,standard,,,1
3,B1,standard,,,2
3,C1,standard,,,3
3,D1,standard,,,4
3,E1,standard,,,5
3,F1,standard,,,6
3,G1,standard,,,7
3,H1,blank,,,
3,A2,standard,,,1
3,B2,standard,,,2
3,C2,standard,,,3
3,D2,standard,,,4
3,E2,standard,,,5
3,F2,standard,,,6
3,G2,standard,,,7
3,H2,blank,,,
3,A3,sample,g0-260,g0,
3,B3,sample,g1-30,g1,
3,C3,sample,g0-365,g0,
3,D3,sample,g2-164,g2,
3,E3,sample,g0-2,g0,
3,F3,sample,g1-107,g1,
3,G3,sample,g0-203,g0,
3,H3,sample,g2-7,g2,
3,A4,sample,g2-192,g2,
3,B4,sample,g0-130,g0,
3,C4,sample,g1-52,g1,
3,D4,sample,g0-347,g0,
3,E4,sample,g1-109,g1,
3,F4,sample,g0-118,g0,
3,G4,sample,g2-131,g2,
3,H4,sample,g0-62,g0,
3,A5,sample,g0-43,g0,
3,B5,sample,g1-115,g1,
3,C5,sample,g0-124,g0,
3,D5,sample,g2-111,g2,
3,E5,sample,g0-149,g0,
3,F5,sample,g1-117,g1,
3,G5,sample,g0-220,g0,
3,H5,sample,g1-168,g1,
3,A6,sample,g2-146,g2,
3,B6,sample,g0-27,g0,
3,C6,sample,g2-95,g2,
3,D6,sample,g0-50,g0,
3,E6,sample,g2-4,g2,
3,F6,sample,g0-228,g0,
3,G6,sample,g2-128,g2,
3,H6,sample,g0-83,g0,
3,A7,sample,g0-30,g0,
3,B7,sample,g1-173,g1,
3,C7,sample,g0-221,g0,
3,D7,sample,g1-105,g1,
3,E7,sample,g0-306,g0,
3,F7,sample,g1-133,g1,
3,G7,sample,g0-98,g0,
3,H7,sample,g2-196,g2,
3,A8,sample,g1-22,g1,
3,B8,sample,g0-45,g0,
3,C8,sample,g2-109,g2,
3,D8,sample,g0-354,g0,
3,E8,sample,g2-63,g2,
3,F8,sample,g0-58,g0,
3,G8,sample,g1-75,g1,
3,H8,sample,g0-21,g0,
3,A9,sample,g0-80,g0,
3,B9,sample,g2-47,g2,
3,C9,sample,g0-237,g0,
3,D9,sample,g2-176,g2,
3,E9,sample,g0-97,g0,
3,F9,sample,g1-73,g1,
3,G9,sample,g2-33,g2,
3,H9,sample,g1-54,g1,
3,A10,sample,g1-65,g1,
3,B10,sample,g0-141,g0,
3,C10,sample,g1-17,g1,
3,D10,sample,g0-318,g0,
3,E10,sample,g1-217,g1,
3,F10,sample,g2-197,g2,
3,G10,sample,g1-101,g1,
3,H10,sample,g0-275,g0,
3,A11,sample,g0-285,g0,
3,B11,sample,g2-121,g2,
3,C11,sample,g0-257,g0,
3,D11,sample,g2-126,g2,
3,E11,sample,g0-254,g0,
3,F11,sample,g1-71,g1,
3,G11,sample,g0-337,g0,
3,H11,sample,g2-152,g2,
3,A12,sample,g2-209,g2,
3,B12,sample,g0-71,g0,
3,C12,sample,g1-175,g1,
3,D12,sample,g0-208,g0,
3,E12,sample,g1-11,g1,
3,F12,sample,g2-0,g2,
3,G12,sample,g1-138,g1,
3,H12,sample,g0-157,g0,
4,A1,standard,,,1
4,B1,standard,,,2
4,C1,standard,,,3
4,D1,standard,,,4
4,E1,standard,,,5
4,F1,standard,,,6
4,G1,standard,,,7
4,H1,blank,,,
4,A2,standard,,,1
4,B2,standard,,,2
4,C2,standard,,,3
4,D2,standard,,,4
4,E2,standard,,,5
4,F2,standard,,,6
4,G2,standard,,,7
4,H2,blank,,,
4,A3,sample,g0-4,g0,
4,B3,sample,g1-44,g1,
4,C3,sample,g2-133,g2,
4,D3,sample,g1-192,g1,
4,E3,sample,g0-96,g0,
4,F3,sample,g1-47,g1,
4,G3,sample,g2-72,g2,
4,H3,sample,g1-66,g1,
4,A4,sample,g2-116,g2,
4,B4,sample,g0-233,g0,
4,C4,sample,g1-162,g1,
4,D4,sample,g0-68,g0,
4,E4,sample,g2-11,g2,
4,F4,sample,g0-352,g0,
4,G4,sample,g1-140,g1,
4,H4,sample,g0-181,g0,
4,A5,sample,g0-87,g0,
4,B5,sample,g2-61,g2,
4,C5,sample,g0-184,g0,
4,D5,sample,g2-79,g2,
4,E5,sample,g0-357,g0,
4,F5,sample,g2-92,g2,
4,G5,sample,g0-217,g0,
4,H5,sample,g2-185,g2,
4,A6,sample,g1-8,g1,
4,B6,sample,g0-78,g0,
4,C6,sample,g1-179,g1,
4,D6,sample,g0-216,g0,
4,E6,sample,g1-74,g1,
4,F6,sample,g0-148,g0,
4,G6,sample,g1-119,g1,
4,H6,sample,g0-79,g0,
4,A7,sample,g0-34,g0,
4,B7,sample,g2-115,g2,
4,C7,sample,g0-314,g0,
4,D7,sample,g2-141,g2,
4,E7,sample,g0-26,g0,
4,F7,sample,g1-123,g1,
4,G7,sample,g0-112,g0,
4,H7,sample,g2-173,g2,
4,A8,sample,g2-12,g2,
4,B8,sample,g0-345,g0,
4,C8,sample,g2-53,g2,
4,D8,sample,g0-282,g0,
4,E8,sample,g2-137,g2,
4,F8,sample,g0-273,g0,
4,G8,sample,g2-110,g2,
4,H8,sample,g0-366,g0,
4,A9,sample,g0-235,g0,
4,B9,sample,g1-124,g1,
4,C9,sample,g0-272,g0,
4,D9,sample,g1-130,g1,
4,E9,sample,g0-247,g0,
4,F9,sample,g1-204,g1,
4,G9,sample,g0-310,g0,
4,H9,sample,g1-154,g1,
4,A10,sample,g1-167,g1,
4,B10,sample,g0-29,g0,
4,C10,sample,g2-179,g2,
4,D10,sample,g0-55,g0,
4,E10,sample,g1-187,g1,
4,F10,sample,g0-38,g0,
4,G10,sample,g2-199,g2,
4,H10,sample,g0-16,g0,
4,A11,sample,g2-188,g2,
4,B11,sample,g1-113,g1,
4,C11,sample,g0-47,g0,
4,D11,sample,g2-107,g2,
4,E11,sample,g0-323,g0,
4,F11,sample,g2-70,g2,
4,G11,sample,g0-213,g0,
4,H11,sample,g1-32,g1,
4,A12,sample,g1-125,g1,
4,B12,sample,g0-198,g0,
4,C12,sample,g2-100,g2,
4,D12,sample,g0-202,g0,
4,E12,sample,g1-86,g1,
4,F12,sample,g0-24,g0,
4,G12,sample,g1-87,g1,
4,H12,sample,g0-144,g0,
5,A1,standard,,,1
5,B1,standard,,,2
5,C1,standard,,,3
5,D1,standard,,,4
5,E1,standard,,,5
5,F1,standard,,,6
5,G1,standard,,,7
5,H1,blank,,,
5,A2,standard,,,1
5,B2,standard,,,2
5,C2,standard,,,3
5,D2,standard,,,4
5,E2,standard,,,5
5,F2,standard,,,6
5,G2,standard,,,7
5,H2,blank,,,
5,A3,sample,g0-182,g0,
5,B3,sample,g1-164,g1,
5,C3,sample,g0-266,g0,
5,D3,sample,g2-123,g2,
5,E3,sample,g0-297,g0,
5,F3,sample,g1-53,g1,
5,G3,sample,g2-38,g2,
5,H3,sample,g1-188,g1,
5,A4,sample,g2-56,g2,
5,B4,sample,g0-251,g0,
5,C4,sample,g2-30,g2,
5,D4,sample,g0-356,g0,
5,E4,sample,g1-215,g1,
5,F4,sample,g0-158,g0,
5,G4,sample,g1-195,g1,
5,H4,sample,g0-283,g0,
5,A5,sample,g0-163,g0,
5,B5,sample,g1-158,g1,
5,C5,sample,g0-280,g0,
5,D5,sample,g2-171,g2,
5,E5,sample,g0-214,g0,
5,F5,sample,g2-83,g2,
5,G5,sample,g0-227,g0,
5,H5,sample,g2-66,g2,
5,A6,sample,g1-98,g1,
5,B6,sample,g2-159,g2,
5,C6,sample,g1-193,g1,
5,D6,sample,g0-167,g0,
5,E6,sample,g1-61,g1,
5,F6,sample,g0-293,g0,
5,G6,sample,g2-156,g2,
5,H6,sample,g0-256,g0,
5,A7,sample,g2-75,g2,
5,B7,sample,g1-129,g1,
5,C7,sample,g0-308,g0,
5,D7,sample,g2-59,g2,
5,E7,sample,g0-41,g0,
5,F7,sample,g1-94,g1,
5,G7,sample,g0-135,g0,
5,H7,sample,g1-176,g1,
5,A8,sample,g1-206,g1,
5,B8,sample,g0-284,g0,
5,C8,sample,g2-22,g2,
5,D8,sample,g0-146,g0,
5,E8,sample,g2-1,g2,
5,F8,sample,g0-10,g0,
5,G8,sample,g2-2,g2,
5,H8,sample,g0-108,g0,
5,A9,sample,g0-37,g0,
5,B9,sample,g1-219,g1,
5,C9,sample,g0-11,g0,
5,D9,sample,g1-180,g1,
5,E9,sample,g0-169,g0,
5,F9,sample,g1-126,g1,
5,G9,sample,g0-344,g0,
5,H9,sample,g2-67,g2,
5,A10,sample,g2-114,g2,
5,B10,sample,g0-348,g0,
5,C10,sample,g2-52,g2,
5,D10,sample,g0-164,g0,
5,E10,sample,g2-64,g2,
5,F10,sample,g0-188,g0,
5,G10,sample,g1-200,g1,
5,H10,sample,g0-215,g0,
5,A11,sample,g0-5,g0,
5,B11,sample,g1-208,g1,
5,C11,sample,g0-265,g0,
5,D11,sample,g1-96,g1,
5,E11,sample,g0-274,g0,
5,F11,sample,g2-35,g2,
5,G11,sample,g0-229,g0,
5,H11,sample,g2-76,g2,
5,A12,sample,g1-97,g1,
5,B12,sample,g0-248,g0,
5,C12,sample,g2-80,g2,
5,D12,sample,g0-268,g0,
5,E12,sample,g1-147,g1,
5,F12,sample,g0-303,g0,
5,G12,sample,g1-4,g1,
5,H12,sample,g0-219,g0,
6,A1,standard,,,1
6,B1,standard,,,2
6,C1,standard,,,3
6,D1,standard,,,4
6,E1,standard,,,5
6,F1,standard,,,6
6,G1,standard,,,7
6,H1,blank,,,
6,A2,standard,,,1
6,B2,standard,,,2
6,C2,standard,,,3
6,D2,standard,,,4
6,E2,standard,,,5
6,F2,standard,,,6
6,G2,standard,,,7
6,H2,blank,,,
6,A3,sample,g2-65,g2,
6,B3,sample,g1-141,g1,
6,C3,sample,g0-145,g0,
6,D3,sample,g1-103,g1,
6,E3,sample,g0-327,g0,
6,F3,sample,g2-134,g2,
6,G3,sample,g0-238,g0,
6,H3,sample,g1-189,g1,
6,A4,sample,g1-186,g1,
6,B4,sample,g0-334,g0,
6,C4,sample,g2-37,g2,
6,D4,sample,g0-195,g0,
6,E4,sample,g1-214,g1,
6,F4,sample,g0-48,g0,
6,G4,sample,g1-196,g1,
6,H4,sample,g0-316,g0,
6,A5,sample,g0-242,g0,
6,B5,sample,g2-201,g2,
6,C5,sample,g0-155,g0,
6,D5,sample,g2-41,g2,
6,E5,sample,g0-82,g0,
6,F5,sample,g2-143,g2,
6,G5,sample,g0-77,g0,
6,H5,sample,g2-208,g2,
6,A6,sample,g1-59,g1,
6,B6,sample,g0-302,g0,
6,C6,sample,g1-203,g1,
6,D6,sample,g0-234,g0,
6,E6,sample,g2-168,g2,
6,F6,sample,g0-300,g0,
6,G6,sample,g1-91,g1,
6,H6,sample,g0-322,g0,
6,A7,sample,g0-123,g0,
6,B7,sample,g1-64,g1,
6,C7,sample,g2-60,g2,
6,D7,sample,g1-205,g1,
6,E7,sample,g0-239,g0,
6,F7,sample,g1-157,g1,
6,G7,sample,g2-172,g2,
6,H7,sample,g1-49,g1,
6,A8,sample,g2-62,g2,
6,B8,sample,g0-40,g0,
6,C8,sample,g1-55,g1,
6,D8,sample,g0-119,g0,
6,E8,sample,g2-25,g2,
6,F8,sample,g0-120,g0,
6,G8,sample,g1-100,g1,
6,H8,sample,g0-139,g0,
6,A9,sample,g0-115,g0,
6,B9,sample,g2-88,g2,
6,C9,sample,g0-113,g0,
6,D9,sample,g2-200,g2,
6,E9,sample,g0-270,g0,
6,F9,sample,g1-210,g1,
6,G9,sample,g0-367,g0,
6,H9,sample,g2-108,g2,
6,A10,sample,g1-12,g1,
6,B10,sample,g0-81,g0,
6,C10,sample,g1-72,g1,
6,D10,sample,g0-127,g0,
6,E10,sample,g2-98,g2,
6,F10,sample,g0-44,g0,
6,G10,sample,g2-174,g2,
6,H10,sample,g0-333,g0,
6,A11,sample,g0-105,g0,
6,B11,sample,g2-113,g2,
6,C11,sample,g0-200,g0,
6,D11,sample,g1-102,g1,
6,E11,sample,g0-183,g0,
6,F11,sample,g1-104,g1,
6,G11,sample,g0-190,g0,
6,H11,sample,g1-153,g1,
6,A12,sample,g1-151,g1,
6,B12,sample,g0-240,g0,
6,C12,sample,g2-105,g2,
6,D12,sample,g0-25,g0,
6,E12,sample,g2-189,g2,
6,F12,sample,g0-121,g0,
6,G12,sample,g2-127,g2,
6,H12,sample,g0-330,g0,
7,A1,standard,,,1
7,B1,standard,,,2
7,C1,standard,,,3
7,D1,standard,,,4
7,E1,standard,,,5
7,F1,standard,,,6
7,G1,standard,,,7
7,H1,blank,,,
7,A2,standard,,,1
7,B2,standard,,,2
7,C2,standard,,,3
7,D2,standard,,,4
7,E2,standard,,,5
7,F2,standard,,,6
7,G2,standard,,,7
7,H2,blank,,,
7,A3,sample,g0-328,g0,
7,B3,sample,g1-212,g1,
7,C3,sample,g0-154,g0,
7,D3,sample,g2-46,g2,
7,E3,sample,g0-134,g0,
7,F3,sample,g2-145,g2,
7,G3,sample,g0-204,g0,
7,H3,sample,g1-42,g1,
7,A4,sample,g2-103,g2,
7,B4,sample,g0-151,g0,
7,C4,sample,g2-135,g2,
7,D4,sample,g0-269,g0,
7,E4,sample,g1-83,g1,
7,F4,sample,g0-187,g0,
7,G4,sample,g2-181,g2,
7,H4,sample,g0-90,g0,
7,A5,sample,g0-128,g0,
7,B5,sample,g1-29,g1,
7,C5,sample,g0-178,g0,
7,D5,sample,g2-153,g2,
7,E5,sample,g0-281,g0,
7,F5,sample,g1-183,g1,
7,G5,sample,g0-122,g0,
7,H5,sample,g1-19,g1,
7,A6,sample,g1-81,g1,
7,B6,sample,g2-180,g2,
7,C6,sample,g1-120,g1,
7,D6,sample,g0-131,g0,
7,E6,sample,g1-16,g1,
7,F6,sample,g0-176,g0,
7,G6,sample,g2-87,g2,
7,H6,sample,g0-296,g0,
7,A7,sample,g0-224,g0,
7,B7,sample,g1-112,g1,
7,C7,sample,g0-313,g0,
7,D7,sample,g2-155,g2,
7,E7,sample,g0-162,g0,
7,F7,sample,g1-7,g1,
7,G7,sample,g0-241,g0,
7,H7,sample,g2-144,g2,
7,A8,sample,g1-132,g1,
7,B8,sample,g0-166,g0,
7,C8,sample,g2-102,g2,
7,D8,sample,g0-126,g0,
7,E8,sample,g1-134,g1,
7,F8,sample,g2-40,g2,
7,G8,sample,g1-159,g1,
7,H8,sample,g0-267,g0,
7,A9,sample,g2-18,g2,
7,B9,sample,g1-136,g1,
7,C9,sample,g0-32,g0,
7,D9,sample,g1-76,g1,
7,E9,sample,g0-230,g0,
7,F9,sample,g1-128,g1,
7,G9,sample,g0-150,g0,
7,H9,sample,g2-5,g2,
7,A10,sample,g1-78,g1,
7,B10,sample,g0-59,g0,
7,C10,sample,g2-112,g2,
7,D10,sample,g0-177,g0,
7,E10,sample,g2-57,g2,
7,F10,sample,g0-355,g0,
7,G10,sample,g1-80,g1,
7,H10,sample,g0-125,g0,
7,A11,sample,g0-91,g0,
7,B11,sample,g2-16,g2,
7,C11,sample,g0-39,g0,
7,D11,sample,g1-213,g1,
7,E11,sample,g0-305,g0,
7,F11,sample,g2-8,g2,
7,G11,sample,g0-262,g0,
7,H11,sample,g2-26,g2,
7,A12,sample,g2-182,g2,
7,B12,sample,g0-17,g0,
7,C12,sample,g1-177,g1,
7,D12,sample,g0-33,g0,
7,E12,sample,g2-193,g2,
7,F12,sample,g0-349,g0,
7,G12,sample,g1-135,g1,
7,H12,sample,g0-319,g0,
8,A1,standard,,,1
8,B1,standard,,,2
8,C1,standard,,,3
8,D1,standard,,,4
8,E1,standard,,,5
8,F1,standard,,,6
8,G1,standard,,,7
8,H1,blank,,,
8,A2,standard,,,1
8,B2,standard,,,2
8,C2,standard,,,3
8,D2,standard,,,4
8,E2,standard,,,5
8,F2,standard,,,6
8,G2,standard,,,7
8,H2,blank,,,
8,A3,sample,g0-15,g0,
8,B3,sample,g2-157,g2,
8,C3,sample,g0-104,g0,
8,D3,sample,g2-93,g2,
8,E3,sample,g0-346,g0,
8,F3,sample,g2-14,g2,
8,G3,sample,g0-60,g0,
8,H3,sample,g2-58,g2,
8,A4,sample,g1-37,g1,
8,B4,sample,g0-359,g0,
8,C4,sample,g1-2,g1,
8,D4,sample,g0-153,g0,
8,E4,sample,g1-68,g1,
8,F4,sample,g0-298,g0,
8,G4,sample,g1-146,g1,
8,H4,sample,g0-3,g0,
8,A5,sample,g0-332,g0,
8,B5,sample,g1-202,g1,
8,C5,sample,g0-114,g0,
8,D5,sample,g1-145,g1,
8,E5,sample,g0-56,g0,
8,F5,sample,g1-198,g1,
8,G5,sample,g0-279,g0,
8,H5,sample,g1-156,g1,
8,A6,sample,g2-15,g2,
8,B6,sample,g0-61,g0,
8,C6,sample,g2-132,g2,
8,D6,sample,g0-338,g0,
8,E6,sample,g2-19,g2,
8,F6,sample,g0-290,g0,
8,G6,sample,g2-148,g2,
8,H6,sample,g0-317,g0,
8,A7,sample,g0-92,g0,
8,B7,sample,g2-106,g2,
8,C7,sample,g0-335,g0,
8,D7,sample,g1-127,g1,
8,E7,sample,g0-259,g0,
8,F7,sample,g2-166,g2,
8,G7,sample,g0-101,g0,
8,H7,sample,g1-5,g1,
8,A8,sample,g1-165,g1,
8,B8,sample,g0-201,g0,
8,C8,sample,g1-63,g1,
8,D8,sample,g2-69,g2,
8,E8,sample,g1-62,g1,
8,F8,sample,g0-70,g0,
8,G8,sample,g1-41,g1,
8,H8,sample,g2-85,g2,
8,A9,sample,g0-253,g0,
8,B9,sample,g2-78,g2,
8,C9,sample,g0-291,g0,
8,D9,sample,g1-57,g1,
8,E9,sample,g0-191,g0,
8,F9,sample,g2-170,g2,
8,G9,sample,g0-116,g0,
8,H9,sample,g1-13,g1,
8,A10,sample,g2-160,g2,
8,B10,sample,g0-174,g0,
8,C10,sample,g1-199,g1,
8,D10,sample,g0-196,g0,
8,E10,sample,g2-138,g2,
8,F10,sample,g0-142,g0,
8,G10,sample,g2-169,g2,
8,H10,sample,g0-185,g0,
8,A11,sample,g0-179,g0,
8,B11,sample,g1-21,g1,
8,C11,sample,g2-147,g2,
8,D11,sample,g1-34,g1,
8,E11,sample,g0-63,g0,
8,F11,sample,g1-122,g1,
8,G11,sample,g0-73,g0,
8,H11,sample,g1-116,g1,
8,A12,sample,g2-129,g2,
8,B12,sample,g0-189,g0,
8,C12,sample,g1-163,g1,
8,D12,sample,g0-137,g0,
8,E12,sample,g2-50,g2,
8,F12,sample,g0-304,g0,
8,G12,sample,g2-202,g2,
8,H12,sample,g0-309,g0,
9,A1,standard,,,1
9,B1,standard,,,2
9,C1,standard,,,3
9,D1,standard,,,4
9,E1,standard,,,5
9,F1,standard,,,6
9,G1,standard,,,7
9,H1,blank,,,
9,A2,standard,,,1
9,B2,standard,,,2
9,C2,standard,,,3
9,D2,standard,,,4
9,E2,standard,,,5
9,F2,standard,,,6
9,G2,standard,,,7
9,H2,blank,,,
9,A3,sample,g2-51,g2,
9,B3,sample,g1-185,g1,
9,C3,sample,g0-132,g0,
9,D3,sample,g1-43,g1,
9,E3,sample,g0-339,g0,
9,F3,sample,g2-73,g2,
9,G3,sample,g0-186,g0,
9,H3,sample,g2-139,g2,
9,A4,sample,g1-56,g1,
9,B4,sample,g0-252,g0,
9,C4,sample,g2-36,g2,
9,D4,sample,g0-9,g0,
9,E4,sample,g1-178,g1,
9,F4,sample,g0-110,g0,
9,G4,sample,g1-1,g1,
9,H4,sample,g0-64,g0,
9,A5,sample,g0-75,g0,
9,B5,sample,g2-86,g2,
9,C5,sample,g0-46,g0,
9,D5,sample,g2-42,g2,
9,E5,sample,g0-23,g0,
9,F5,sample,g2-48,g2,
9,G5,sample,g0-168,g0,
9,H5,sample,g1-184,g1,
9,A6,sample,g1-148,g1,
9,B6,sample,g0-106,g0,
9,C6,sample,g1-207,g1,
9,D6,sample,g0-86,g0,
9,E6,sample,g1-194,g1,
9,F6,sample,g0-250,g0,
9,G6,sample,g2-142,g2,
9,H6,sample,g0-180,g0,
9,A7,sample,g0-249,g0,
9,B7,sample,g1-25,g1,
9,C7,sample,g0-307,g0,
9,D7,sample,g2-122,g2,
9,E7,sample,g0-165,g0,
9,F7,sample,g2-97,g2,
9,G7,sample,g0-286,g0,
9,H7,sample,g1-31,g1,
9,A8,sample,g2-45,g2,
9,B8,sample,g0-35,g0,
9,C8,sample,g2-190,g2,
9,D8,sample,g0-57,g0,
9,E8,sample,g1-191,g1,
9,F8,sample,g0-18,g0,
9,G8,sample,g2-136,g2,
9,H8,sample,g0-246,g0,
9,A9,sample,g0-7,g0,
9,B9,sample,g1-114,g1,
9,C9,sample,g0-222,g0,
9,D9,sample,g1-14,g1,
9,E9,sample,g2-23,g2,
9,F9,sample,g1-131,g1,
9,G9,sample,g0-218,g0,
9,H9,sample,g2-27,g2,
9,A10,sample,g2-74,g2,
9,B10,sample,g0-69,g0,
9,C10,sample,g2-187,g2,
9,D10,sample,g0-133,g0,
9,E10,sample,g1-169,g1,
9,F10,sample,g0-212,g0,
9,G10,sample,g1-6,g1,
9,H10,sample,g0-19,g0,
9,A11,sample,g0-20,g0,
9,B11,sample,g1-149,g1,
9,C11,sample,g0-360,g0,
9,D11,sample,g2-206,g2,
9,E11,sample,g0-1,g0,
9,F11,sample,g1-10,g1,
9,G11,sample,g2-165,g2,
9,H11,sample,g1-161,g1,
9,A12,sample,g2-203,g2,
9,B12,sample,g0-138,g0,
9,C12,sample,g1-93,g1,
9,D12,sample,g0-107,g0,
9,E12,sample,g2-205,g2,
9,F12,sample,g0-243,g0,
9,G12,sample,g1-211,g1,
9,H12,sample,g0-315,g0,
10,A1,standard,,,1
10,B1,standard,,,2
10,C1,standard,,,3
10,D1,standard,,,4
10,E1,standard,,,5
10,F1,standard,,,6
10,G1,standard,,,7
10,H1,blank,,,
10,A2,standard,,,1
10,B2,standard,,,2
10,C2,standard,,,3
10,D2,standard,,,4
10,E2,standard,,,5
10,F2,standard,,,6
10,G2,standard,,,7
10,H2,blank,,,
10,A3,sample,g2-44,g2,
10,B3,sample,g1-171,g1,
10,C3,sample,g0-225,g0,
10,D3,sample,g2-84,g2,
10,E3,sample,g0-89,g0,
10,F3,sample,g2-39,g2,
10,G3,sample,g0-76,g0,
10,H3,sample,g1-33,g1,
10,A4,sample,g1-174,g1,
10,B4,sample,g0-288,g0,
10,C4,sample,g2-140,g2,
10,D4,sample,g0-117,g0,
10,E4,sample,g1-142,g1,
10,F4,sample,g0-331,g0,
10,G4,sample,g1-0,g1,
10,H4,sample,g0-156,g0,
10,A5,sample,g2-99,g2,
10,B5,sample,g1-40,g1,
10,C5,sample,g0-147,g0,
10,D5,sample,g1-137,g1,
10,E5,sample,g0-170,g0,
10,F5,sample,g2-32,g2,
10,G5,sample,g0-236,g0,
10,H5,sample,g2-195,g2,
10,A6,sample,g1-24,g1,
10,B6,sample,g0-197,g0,
10,C6,sample,g2-101,g2,
10,D6,sample,g0-111,g0,
10,E6,sample,g2-191,g2,
10,F6,sample,g0-292,g0,
10,G6,sample,g1-201,g1,
10,H6,sample,g0-14,g0,
10,A7,sample,g0-193,g0,
10,B7,sample,g2-104,g2,
10,C7,sample,g0-324,g0,
10,D7,sample,g1-197,g1,
10,E7,sample,g0-85,g0,
10,F7,sample,g1-79,g1,
10,G7,sample,g0-301,g0,
10,H7,sample,g2-130,g2,
10,A8,sample,g1-26,g1,
10,B8,sample,g0-194,g0,
10,C8,sample,g2-183,g2,
10,D8,sample,g0-172,g0,
10,E8,sample,g2-125,g2,
10,F8,sample,g0-143,g0,
10,G8,sample,g1-90,g1,
10,H8,sample,g0-159,g0,
10,A9,sample,g0-364,g0,
10,B9,sample,g1-36,g1,
10,C9,sample,g0-353,g0,
10,D9,sample,g1-50,g1,
10,E9,sample,g0-171,g0,
10,F9,sample,g2-154,g2,
10,G9,sample,g0-244,g0,
10,H9,sample,g2-54,g2,
10,A10,sample,g2-3,g2,
10,B10,sample,g0-199,g0,
10,C10,sample,g2-150,g2,
10,D10,sample,g0-276,g0,
10,E10,sample,g2-91,g2,
10,F10,sample,g0-325,g0,
10,G10,sample,g1-20,g1,
10,H10,sample,g0-211,g0,
10,A11,sample,g0-49,g0,
10,B11,sample,g2-119,g2,
10,C11,sample,g0-140,g0,
10,D11,sample,g1-69,g1,
10,E11,sample,g0-342,g0,
10,F11,sample,g1-181,g1,
10,G11,sample,g2-77,g2,
10,H11,sample,g1-46,g1,
10,A12,sample,g1-121,g1,
10,B12,sample,g0-173,g0,
10,C12,sample,g1-152,g1,
10,D12,sample,g0-136,g0,
10,E12,sample,g2-24,g2,
10,F12,sample,g0-358,g0,
10,G12,sample,g1-35,g1,
10,H12,sample,g0-311,g0,
