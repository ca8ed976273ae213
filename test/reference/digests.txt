srgb 1 ff63f5d99d0f45cb
srgb 2 96a13d4f0b64700f
srgb 3 065ff143db5797a8
srgb 4 8ebf7ce9a29b1dcf
srgb 5 3a7f0be08b7f0d04
srgb 6 b8bcf6adcdaa0363
srgb 7 6667519353b5d4db
srgb 8 0e12b01c01eb2ca4
srgb 9 e6f9e63d7c5af496
srgb 10 48ea341897d9f3f7
srgb 11 571bc50e807776f3
srgb 12 0430a2d950339598
srgb 13 7c001af9325ab3f1
srgb 14 88b549f3011e402d
srgb 15 fb5db96067152073
srgb 16 bb54b109e7dcb7e7
bt709 1 5250bc5ef7e63324
bt709 2 694a2e2d811c647c
bt709 3 e1782855be7e7f1f
bt709 4 99070f812905d972
bt709 5 3aa3ef5e5ea3c77a
bt709 6 20f911ced85f0d6b
bt709 7 8da976c22edb64b4
bt709 8 a5dc1c7c69851b63
bt709 9 94bd0deb3fd59366
bt709 10 7c34618f6384c4a1
bt709 11 cc04288ba053fb16
bt709 12 d1aca14c58e9208b
bt709 13 skips 664
bt709 14 skips 1328
bt709 15 skips 2655
bt709 16 skips 5309
adobe_rgb 1 8e31a30e10994f48
adobe_rgb 2 8918de5c727238dd
adobe_rgb 3 66e7f22b48149c32
adobe_rgb 4 cd62636aa9a2b9d5
adobe_rgb 5 513f5f8e812d0387
adobe_rgb 6 900f94585f14c71e
adobe_rgb 7 91c5b54c80b54756
adobe_rgb 8 e0c57173b67789b6
adobe_rgb 9 16e6f56f611890af
adobe_rgb 10 05d806685aebf169
adobe_rgb 11 8fd9cf6afe52f295
adobe_rgb 12 4ced8979cff4f21d
adobe_rgb 13 3323029adb113c1b
adobe_rgb 14 eb17cbd25fdd05cb
adobe_rgb 15 38e3c5bab6ea18e9
adobe_rgb 16 efd46999bee7b6b6
prophoto 1 af25f4755bd1ddb9
prophoto 2 0e6890f97f62199e
prophoto 3 d6be5adb0146eb7f
prophoto 4 869292780b743c15
prophoto 5 a916c00d234ab6fd
prophoto 6 573a2d2aa166eed0
prophoto 7 7ca157ed45cc9947
prophoto 8 8595654f7f55c15e
prophoto 9 c74692b28b4b3e18
prophoto 10 ad7a0a65cd867085
prophoto 11 277f157b32af6a4d
prophoto 12 aba00eb692850a4f
prophoto 13 b336361a2ce9d94c
prophoto 14 3f90af5ddbb357a2
prophoto 15 b56a00a396ab344a
prophoto 16 defcaef363a296a3
lightness 1 28a022f3eb9a3232
lightness 2 216f91ab5c02cb57
lightness 3 048c3ba853b07077
lightness 4 6b9b405a4fdda9d3
lightness 5 5a3658af8fb7b789
lightness 6 b38643f169218655
lightness 7 11938816e8f4ca71
lightness 8 5857b85a8c3d8fed
lightness 9 581572063394e6e2
lightness 10 eae716eb3908ddb6
lightness 11 719e8d39540b63a5
lightness 12 e072b9bade77ea61
lightness 13 00578ea59fa22211
lightness 14 15ecc502364d06cd
lightness 15 a97adf8cc46e4fee
lightness 16 0869fe0298b5f048
png_gamma 1 a9d9e8f556401b56
png_gamma 2 d4b6407b501c0f2f
png_gamma 3 9ca98895e0bf5328
png_gamma 4 6410408a28312150
png_gamma 5 0fd4780f74ced590
png_gamma 6 cf4a27b080d2a0b1
png_gamma 7 84b4a429e4b5ed51
png_gamma 8 ac63c734a43f8287
png_gamma 9 204420f3a796d4c7
png_gamma 10 676af91761c680f0
png_gamma 11 ce4c62ab2dd28d58
png_gamma 12 54c2f1314438a169
png_gamma 13 aa67be6bf4610baf
png_gamma 14 0d4d2d20ae1cd8d3
png_gamma 15 1344b75b6026e638
png_gamma 16 1db7b1a867858d33
icc_gamma 1 b8b7c17528ab2783
icc_gamma 2 3f239d5dc051fc28
icc_gamma 3 e510edd4098f6324
icc_gamma 4 7caa8ce37425ab1c
icc_gamma 5 05c5831ecd7db4f7
icc_gamma 6 5c562376fa089052
icc_gamma 7 0abedaf8e02ba035
icc_gamma 8 3d84f1fd34247102
icc_gamma 9 0b0adb26c6f27c26
icc_gamma 10 307e6eb508230870
icc_gamma 11 003a420b2812b40f
icc_gamma 12 2caa3c832d4c590e
icc_gamma 13 e36e91616763a71b
icc_gamma 14 a11e0e20ee861846
icc_gamma 15 cd18f3623abc62be
icc_gamma 16 543b51cd19b0cf46
