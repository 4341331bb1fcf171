2500;BOX DRAWINGS LIGHT HORIZONTAL
2501;BOX DRAWINGS HEAVY HORIZONTAL
2502;BOX DRAWINGS LIGHT VERTICAL
2503;BOX DRAWINGS HEAVY VERTICAL
2504;BOX DRAWINGS LIGHT TRIPLE DASH HORIZONTAL
2505;BOX DRAWINGS HEAVY TRIPLE DASH HORIZONTAL
2506;BOX DRAWINGS LIGHT TRIPLE DASH VERTICAL
2507;BOX DRAWINGS HEAVY TRIPLE DASH VERTICAL
2508;BOX DRAWINGS LIGHT QUADRUPLE DASH HORIZONTAL
2509;BOX DRAWINGS HEAVY QUADRUPLE DASH HORIZONTAL
250A;BOX DRAWINGS LIGHT QUADRUPLE DASH VERTICAL
250B;BOX DRAWINGS HEAVY QUADRUPLE DASH VERTICAL
250C;BOX DRAWINGS LIGHT DOWN AND RIGHT
250D;BOX DRAWINGS DOWN LIGHT AND RIGHT HEAVY
250E;BOX DRAWINGS DOWN HEAVY AND RIGHT LIGHT
250F;BOX DRAWINGS HEAVY DOWN AND RIGHT
2510;BOX DRAWINGS LIGHT DOWN AND LEFT
2511;BOX DRAWINGS DOWN LIGHT AND LEFT HEAVY
2512;BOX DRAWINGS DOWN HEAVY AND LEFT LIGHT
2513;BOX DRAWINGS HEAVY DOWN AND LEFT
2514;BOX DRAWINGS LIGHT UP AND RIGHT
2515;BOX DRAWINGS UP LIGHT AND RIGHT HEAVY
2516;BOX DRAWINGS UP HEAVY AND RIGHT LIGHT
2517;BOX DRAWINGS HEAVY UP AND RIGHT
2518;BOX DRAWINGS LIGHT UP AND LEFT
2519;BOX DRAWINGS UP LIGHT AND LEFT HEAVY
251A;BOX DRAWINGS UP HEAVY AND LEFT LIGHT
251B;BOX DRAWINGS HEAVY UP AND LEFT
251C;BOX DRAWINGS LIGHT VERTICAL AND RIGHT
251D;BOX DRAWINGS VERTICAL LIGHT AND RIGHT HEAVY
251E;BOX DRAWINGS UP HEAVY AND RIGHT DOWN LIGHT
251F;BOX DRAWINGS DOWN HEAVY AND RIGHT UP LIGHT
2520;BOX DRAWINGS VERTICAL HEAVY AND RIGHT LIGHT
2521;BOX DRAWINGS DOWN LIGHT AND RIGHT UP HEAVY
2522;BOX DRAWINGS UP LIGHT AND RIGHT DOWN HEAVY
2523;BOX DRAWINGS HEAVY VERTICAL AND RIGHT
2524;BOX DRAWINGS LIGHT VERTICAL AND LEFT
2525;BOX DRAWINGS VERTICAL LIGHT AND LEFT HEAVY
2526;BOX DRAWINGS UP HEAVY AND LEFT DOWN LIGHT
2527;BOX DRAWINGS DOWN HEAVY AND LEFT UP LIGHT
2528;BOX DRAWINGS VERTICAL HEAVY AND LEFT LIGHT
2529;BOX DRAWINGS DOWN LIGHT AND LEFT UP HEAVY
252A;BOX DRAWINGS UP LIGHT AND LEFT DOWN HEAVY
252B;BOX DRAWINGS HEAVY VERTICAL AND LEFT
252C;BOX DRAWINGS LIGHT DOWN AND HORIZONTAL
252D;BOX DRAWINGS LEFT HEAVY AND RIGHT DOWN LIGHT
252E;BOX DRAWINGS RIGHT HEAVY AND LEFT DOWN LIGHT
252F;BOX DRAWINGS DOWN LIGHT AND HORIZONTAL HEAVY
2530;BOX DRAWINGS DOWN HEAVY AND HORIZONTAL LIGHT
2531;BOX DRAWINGS RIGHT LIGHT AND LEFT DOWN HEAVY
2532;BOX DRAWINGS LEFT LIGHT AND RIGHT DOWN HEAVY
2533;BOX DRAWINGS HEAVY DOWN AND HORIZONTAL
2534;BOX DRAWINGS LIGHT UP AND HORIZONTAL
2535;BOX DRAWINGS LEFT HEAVY AND RIGHT UP LIGHT
2536;BOX DRAWINGS RIGHT HEAVY AND LEFT UP LIGHT
2537;BOX DRAWINGS UP LIGHT AND HORIZONTAL HEAVY
2538;BOX DRAWINGS UP HEAVY AND HORIZONTAL LIGHT
2539;BOX DRAWINGS RIGHT LIGHT AND LEFT UP HEAVY
253A;BOX DRAWINGS LEFT LIGHT AND RIGHT UP HEAVY
253B;BOX DRAWINGS HEAVY UP AND HORIZONTAL
253C;BOX DRAWINGS LIGHT VERTICAL AND HORIZONTAL
253D;BOX DRAWINGS LEFT HEAVY AND RIGHT VERTICAL LIGHT
253E;BOX DRAWINGS RIGHT HEAVY AND LEFT VERTICAL LIGHT
253F;BOX DRAWINGS VERTICAL LIGHT AND HORIZONTAL HEAVY
2540;BOX DRAWINGS UP HEAVY AND DOWN HORIZONTAL LIGHT
2541;BOX DRAWINGS DOWN HEAVY AND UP HORIZONTAL LIGHT
2542;BOX DRAWINGS VERTICAL HEAVY AND HORIZONTAL LIGHT
2543;BOX DRAWINGS LEFT UP HEAVY AND RIGHT DOWN LIGHT
2544;BOX DRAWINGS RIGHT UP HEAVY AND LEFT DOWN LIGHT
2545;BOX DRAWINGS LEFT DOWN HEAVY AND RIGHT UP LIGHT
2546;BOX DRAWINGS RIGHT DOWN HEAVY AND LEFT UP LIGHT
2547;BOX DRAWINGS DOWN LIGHT AND UP HORIZONTAL HEAVY
2548;BOX DRAWINGS UP LIGHT AND DOWN HORIZONTAL HEAVY
2549;BOX DRAWINGS RIGHT LIGHT AND LEFT VERTICAL HEAVY
254A;BOX DRAWINGS LEFT LIGHT AND RIGHT VERTICAL HEAVY
254B;BOX DRAWINGS HEAVY VERTICAL AND HORIZONTAL
254C;BOX DRAWINGS LIGHT DOUBLE DASH HORIZONTAL
254D;BOX DRAWINGS HEAVY DOUBLE DASH HORIZONTAL
254E;BOX DRAWINGS LIGHT DOUBLE DASH VERTICAL
254F;BOX DRAWINGS HEAVY DOUBLE DASH VERTICAL
2550;BOX DRAWINGS DOUBLE HORIZONTAL
2551;BOX DRAWINGS DOUBLE VERTICAL
2552;BOX DRAWINGS DOWN SINGLE AND RIGHT DOUBLE
2553;BOX DRAWINGS DOWN DOUBLE AND RIGHT SINGLE
2554;BOX DRAWINGS DOUBLE DOWN AND RIGHT
2555;BOX DRAWINGS DOWN SINGLE AND LEFT DOUBLE
2556;BOX DRAWINGS DOWN DOUBLE AND LEFT SINGLE
2557;BOX DRAWINGS DOUBLE DOWN AND LEFT
2558;BOX DRAWINGS UP SINGLE AND RIGHT DOUBLE
2559;BOX DRAWINGS UP DOUBLE AND RIGHT SINGLE
255A;BOX DRAWINGS DOUBLE UP AND RIGHT
255B;BOX DRAWINGS UP SINGLE AND LEFT DOUBLE
255C;BOX DRAWINGS UP DOUBLE AND LEFT SINGLE
255D;BOX DRAWINGS DOUBLE UP AND LEFT
255E;BOX DRAWINGS VERTICAL SINGLE AND RIGHT DOUBLE
255F;BOX DRAWINGS VERTICAL DOUBLE AND RIGHT SINGLE
2560;BOX DRAWINGS DOUBLE VERTICAL AND RIGHT
2561;BOX DRAWINGS VERTICAL SINGLE AND LEFT DOUBLE
2562;BOX DRAWINGS VERTICAL DOUBLE AND LEFT SINGLE
2563;BOX DRAWINGS DOUBLE VERTICAL AND LEFT
2564;BOX DRAWINGS DOWN SINGLE AND HORIZONTAL DOUBLE
2565;BOX DRAWINGS DOWN DOUBLE AND HORIZONTAL SINGLE
2566;BOX DRAWINGS DOUBLE DOWN AND HORIZONTAL
2567;BOX DRAWINGS UP SINGLE AND HORIZONTAL DOUBLE
2568;BOX DRAWINGS UP DOUBLE AND HORIZONTAL SINGLE
2569;BOX DRAWINGS DOUBLE UP AND HORIZONTAL
256A;BOX DRAWINGS VERTICAL SINGLE AND HORIZONTAL DOUBLE
256B;BOX DRAWINGS VERTICAL DOUBLE AND HORIZONTAL SINGLE
256C;BOX DRAWINGS DOUBLE VERTICAL AND HORIZONTAL
256D;BOX DRAWINGS LIGHT ARC DOWN AND RIGHT
256E;BOX DRAWINGS LIGHT ARC DOWN AND LEFT
256F;BOX DRAWINGS LIGHT ARC UP AND LEFT
2570;BOX DRAWINGS LIGHT ARC UP AND RIGHT
2571;BOX DRAWINGS LIGHT DIAGONAL UPPER RIGHT TO LOWER LEFT
2572;BOX DRAWINGS LIGHT DIAGONAL UPPER LEFT TO LOWER RIGHT
2573;BOX DRAWINGS LIGHT DIAGONAL CROSS
2574;BOX DRAWINGS LIGHT LEFT
2575;BOX DRAWINGS LIGHT UP
2576;BOX DRAWINGS LIGHT RIGHT
2577;BOX DRAWINGS LIGHT DOWN
2578;BOX DRAWINGS HEAVY LEFT
2579;BOX DRAWINGS HEAVY UP
257A;BOX DRAWINGS HEAVY RIGHT
257B;BOX DRAWINGS HEAVY DOWN
257C;BOX DRAWINGS LIGHT LEFT AND HEAVY RIGHT
257D;BOX DRAWINGS LIGHT UP AND HEAVY DOWN
257E;BOX DRAWINGS HEAVY LEFT AND LIGHT RIGHT
257F;BOX DRAWINGS HEAVY UP AND LIGHT DOWN
2580;UPPER HALF BLOCK
2581;LOWER ONE EIGHTH BLOCK
2582;LOWER ONE QUARTER BLOCK
2583;LOWER THREE EIGHTHS BLOCK
2584;LOWER HALF BLOCK
2585;LOWER FIVE EIGHTHS BLOCK
2586;LOWER THREE QUARTERS BLOCK
2587;LOWER SEVEN EIGHTHS BLOCK
2588;FULL BLOCK
2589;LEFT SEVEN EIGHTHS BLOCK
258A;LEFT THREE QUARTERS BLOCK
258B;LEFT FIVE EIGHTHS BLOCK
258C;LEFT HALF BLOCK
258D;LEFT THREE EIGHTHS BLOCK
258E;LEFT ONE QUARTER BLOCK
258F;LEFT ONE EIGHTH BLOCK
2590;RIGHT HALF BLOCK
2591;LIGHT SHADE
2592;MEDIUM SHADE
2593;DARK SHADE
2594;UPPER ONE EIGHTH BLOCK
2595;RIGHT ONE EIGHTH BLOCK
2596;QUADRANT LOWER LEFT
2597;QUADRANT LOWER RIGHT
2598;QUADRANT UPPER LEFT
2599;QUADRANT UPPER LEFT AND LOWER LEFT AND LOWER RIGHT
259A;QUADRANT UPPER LEFT AND LOWER RIGHT
259B;QUADRANT UPPER LEFT AND UPPER RIGHT AND LOWER LEFT
259C;QUADRANT UPPER LEFT AND UPPER RIGHT AND LOWER RIGHT
259D;QUADRANT UPPER RIGHT
259E;QUADRANT UPPER RIGHT AND LOWER LEFT
259F;QUADRANT UPPER RIGHT AND LOWER LEFT AND LOWER RIGHT
25E2;BLACK LOWER RIGHT TRIANGLE
25E3;BLACK LOWER LEFT TRIANGLE
25E4;BLACK UPPER LEFT TRIANGLE
25E5;BLACK UPPER RIGHT TRIANGLE
2800;BRAILLE PATTERN BLANK
2801;BRAILLE PATTERN DOTS-1
2802;BRAILLE PATTERN DOTS-2
2803;BRAILLE PATTERN DOTS-12
2804;BRAILLE PATTERN DOTS-3
2805;BRAILLE PATTERN DOTS-13
2806;BRAILLE PATTERN DOTS-23
2807;BRAILLE PATTERN DOTS-123
2808;BRAILLE PATTERN DOTS-4
2809;BRAILLE PATTERN DOTS-14
280A;BRAILLE PATTERN DOTS-24
280B;BRAILLE PATTERN DOTS-124
280C;BRAILLE PATTERN DOTS-34
280D;BRAILLE PATTERN DOTS-134
280E;BRAILLE PATTERN DOTS-234
280F;BRAILLE PATTERN DOTS-1234
2810;BRAILLE PATTERN DOTS-5
2811;BRAILLE PATTERN DOTS-15
2812;BRAILLE PATTERN DOTS-25
2813;BRAILLE PATTERN DOTS-125
2814;BRAILLE PATTERN DOTS-35
2815;BRAILLE PATTERN DOTS-135
2816;BRAILLE PATTERN DOTS-235
2817;BRAILLE PATTERN DOTS-1235
2818;BRAILLE PATTERN DOTS-45
2819;BRAILLE PATTERN DOTS-145
281A;BRAILLE PATTERN DOTS-245
281B;BRAILLE PATTERN DOTS-1245
281C;BRAILLE PATTERN DOTS-345
281D;BRAILLE PATTERN DOTS-1345
281E;BRAILLE PATTERN DOTS-2345
281F;BRAILLE PATTERN DOTS-12345
2820;BRAILLE PATTERN DOTS-6
2821;BRAILLE PATTERN DOTS-16
2822;BRAILLE PATTERN DOTS-26
2823;BRAILLE PATTERN DOTS-126
2824;BRAILLE PATTERN DOTS-36
2825;BRAILLE PATTERN DOTS-136
2826;BRAILLE PATTERN DOTS-236
2827;BRAILLE PATTERN DOTS-1236
2828;BRAILLE PATTERN DOTS-46
2829;BRAILLE PATTERN DOTS-146
282A;BRAILLE PATTERN DOTS-246
282B;BRAILLE PATTERN DOTS-1246
282C;BRAILLE PATTERN DOTS-346
282D;BRAILLE PATTERN DOTS-1346
282E;BRAILLE PATTERN DOTS-2346
282F;BRAILLE PATTERN DOTS-12346
2830;BRAILLE PATTERN DOTS-56
2831;BRAILLE PATTERN DOTS-156
2832;BRAILLE PATTERN DOTS-256
2833;BRAILLE PATTERN DOTS-1256
2834;BRAILLE PATTERN DOTS-356
2835;BRAILLE PATTERN DOTS-1356
2836;BRAILLE PATTERN DOTS-2356
2837;BRAILLE PATTERN DOTS-12356
2838;BRAILLE PATTERN DOTS-456
2839;BRAILLE PATTERN DOTS-1456
283A;BRAILLE PATTERN DOTS-2456
283B;BRAILLE PATTERN DOTS-12456
283C;BRAILLE PATTERN DOTS-3456
283D;BRAILLE PATTERN DOTS-13456
283E;BRAILLE PATTERN DOTS-23456
283F;BRAILLE PATTERN DOTS-123456
2840;BRAILLE PATTERN DOTS-7
2841;BRAILLE PATTERN DOTS-17
2842;BRAILLE PATTERN DOTS-27
2843;BRAILLE PATTERN DOTS-127
2844;BRAILLE PATTERN DOTS-37
2845;BRAILLE PATTERN DOTS-137
2846;BRAILLE PATTERN DOTS-237
2847;BRAILLE PATTERN DOTS-1237
2848;BRAILLE PATTERN DOTS-47
2849;BRAILLE PATTERN DOTS-147
284A;BRAILLE PATTERN DOTS-247
284B;BRAILLE PATTERN DOTS-1247
284C;BRAILLE PATTERN DOTS-347
284D;BRAILLE PATTERN DOTS-1347
284E;BRAILLE PATTERN DOTS-2347
284F;BRAILLE PATTERN DOTS-12347
2850;BRAILLE PATTERN DOTS-57
2851;BRAILLE PATTERN DOTS-157
2852;BRAILLE PATTERN DOTS-257
2853;BRAILLE PATTERN DOTS-1257
2854;BRAILLE PATTERN DOTS-357
2855;BRAILLE PATTERN DOTS-1357
2856;BRAILLE PATTERN DOTS-2357
2857;BRAILLE PATTERN DOTS-12357
2858;BRAILLE PATTERN DOTS-457
2859;BRAILLE PATTERN DOTS-1457
285A;BRAILLE PATTERN DOTS-2457
285B;BRAILLE PATTERN DOTS-12457
285C;BRAILLE PATTERN DOTS-3457
285D;BRAILLE PATTERN DOTS-13457
285E;BRAILLE PATTERN DOTS-23457
285F;BRAILLE PATTERN DOTS-123457
2860;BRAILLE PATTERN DOTS-67
2861;BRAILLE PATTERN DOTS-167
2862;BRAILLE PATTERN DOTS-267
2863;BRAILLE PATTERN DOTS-1267
2864;BRAILLE PATTERN DOTS-367
2865;BRAILLE PATTERN DOTS-1367
2866;BRAILLE PATTERN DOTS-2367
2867;BRAILLE PATTERN DOTS-12367
2868;BRAILLE PATTERN DOTS-467
2869;BRAILLE PATTERN DOTS-1467
286A;BRAILLE PATTERN DOTS-2467
286B;BRAILLE PATTERN DOTS-12467
286C;BRAILLE PATTERN DOTS-3467
286D;BRAILLE PATTERN DOTS-13467
286E;BRAILLE PATTERN DOTS-23467
286F;BRAILLE PATTERN DOTS-123467
2870;BRAILLE PATTERN DOTS-567
2871;BRAILLE PATTERN DOTS-1567
2872;BRAILLE PATTERN DOTS-2567
2873;BRAILLE PATTERN DOTS-12567
2874;BRAILLE PATTERN DOTS-3567
2875;BRAILLE PATTERN DOTS-13567
2876;BRAILLE PATTERN DOTS-23567
2877;BRAILLE PATTERN DOTS-123567
2878;BRAILLE PATTERN DOTS-4567
2879;BRAILLE PATTERN DOTS-14567
287A;BRAILLE PATTERN DOTS-24567
287B;BRAILLE PATTERN DOTS-124567
287C;BRAILLE PATTERN DOTS-34567
287D;BRAILLE PATTERN DOTS-134567
287E;BRAILLE PATTERN DOTS-234567
287F;BRAILLE PATTERN DOTS-1234567
2880;BRAILLE PATTERN DOTS-8
2881;BRAILLE PATTERN DOTS-18
2882;BRAILLE PATTERN DOTS-28
2883;BRAILLE PATTERN DOTS-128
2884;BRAILLE PATTERN DOTS-38
2885;BRAILLE PATTERN DOTS-138
2886;BRAILLE PATTERN DOTS-238
2887;BRAILLE PATTERN DOTS-1238
2888;BRAILLE PATTERN DOTS-48
2889;BRAILLE PATTERN DOTS-148
288A;BRAILLE PATTERN DOTS-248
288B;BRAILLE PATTERN DOTS-1248
288C;BRAILLE PATTERN DOTS-348
288D;BRAILLE PATTERN DOTS-1348
288E;BRAILLE PATTERN DOTS-2348
288F;BRAILLE PATTERN DOTS-12348
2890;BRAILLE PATTERN DOTS-58
2891;BRAILLE PATTERN DOTS-158
2892;BRAILLE PATTERN DOTS-258
2893;BRAILLE PATTERN DOTS-1258
2894;BRAILLE PATTERN DOTS-358
2895;BRAILLE PATTERN DOTS-1358
2896;BRAILLE PATTERN DOTS-2358
2897;BRAILLE PATTERN DOTS-12358
2898;BRAILLE PATTERN DOTS-458
2899;BRAILLE PATTERN DOTS-1458
289A;BRAILLE PATTERN DOTS-2458
289B;BRAILLE PATTERN DOTS-12458
289C;BRAILLE PATTERN DOTS-3458
289D;BRAILLE PATTERN DOTS-13458
289E;BRAILLE PATTERN DOTS-23458
289F;BRAILLE PATTERN DOTS-123458
28A0;BRAILLE PATTERN DOTS-68
28A1;BRAILLE PATTERN DOTS-168
28A2;BRAILLE PATTERN DOTS-268
28A3;BRAILLE PATTERN DOTS-1268
28A4;BRAILLE PATTERN DOTS-368
28A5;BRAILLE PATTERN DOTS-1368
28A6;BRAILLE PATTERN DOTS-2368
28A7;BRAILLE PATTERN DOTS-12368
28A8;BRAILLE PATTERN DOTS-468
28A9;BRAILLE PATTERN DOTS-1468
28AA;BRAILLE PATTERN DOTS-2468
28AB;BRAILLE PATTERN DOTS-12468
28AC;BRAILLE PATTERN DOTS-3468
28AD;BRAILLE PATTERN DOTS-13468
28AE;BRAILLE PATTERN DOTS-23468
28AF;BRAILLE PATTERN DOTS-123468
28B0;BRAILLE PATTERN DOTS-568
28B1;BRAILLE PATTERN DOTS-1568
28B2;BRAILLE PATTERN DOTS-2568
28B3;BRAILLE PATTERN DOTS-12568
28B4;BRAILLE PATTERN DOTS-3568
28B5;BRAILLE PATTERN DOTS-13568
28B6;BRAILLE PATTERN DOTS-23568
28B7;BRAILLE PATTERN DOTS-123568
28B8;BRAILLE PATTERN DOTS-4568
28B9;BRAILLE PATTERN DOTS-14568
28BA;BRAILLE PATTERN DOTS-24568
28BB;BRAILLE PATTERN DOTS-124568
28BC;BRAILLE PATTERN DOTS-34568
28BD;BRAILLE PATTERN DOTS-134568
28BE;BRAILLE PATTERN DOTS-234568
28BF;BRAILLE PATTERN DOTS-1234568
28C0;BRAILLE PATTERN DOTS-78
28C1;BRAILLE PATTERN DOTS-178
28C2;BRAILLE PATTERN DOTS-278
28C3;BRAILLE PATTERN DOTS-1278
28C4;BRAILLE PATTERN DOTS-378
28C5;BRAILLE PATTERN DOTS-1378
28C6;BRAILLE PATTERN DOTS-2378
28C7;BRAILLE PATTERN DOTS-12378
28C8;BRAILLE PATTERN DOTS-478
28C9;BRAILLE PATTERN DOTS-1478
28CA;BRAILLE PATTERN DOTS-2478
28CB;BRAILLE PATTERN DOTS-12478
28CC;BRAILLE PATTERN DOTS-3478
28CD;BRAILLE PATTERN DOTS-13478
28CE;BRAILLE PATTERN DOTS-23478
28CF;BRAILLE PATTERN DOTS-123478
28D0;BRAILLE PATTERN DOTS-578
28D1;BRAILLE PATTERN DOTS-1578
28D2;BRAILLE PATTERN DOTS-2578
28D3;BRAILLE PATTERN DOTS-12578
28D4;BRAILLE PATTERN DOTS-3578
28D5;BRAILLE PATTERN DOTS-13578
28D6;BRAILLE PATTERN DOTS-23578
28D7;BRAILLE PATTERN DOTS-123578
28D8;BRAILLE PATTERN DOTS-4578
28D9;BRAILLE PATTERN DOTS-14578
28DA;BRAILLE PATTERN DOTS-24578
28DB;BRAILLE PATTERN DOTS-124578
28DC;BRAILLE PATTERN DOTS-34578
28DD;BRAILLE PATTERN DOTS-134578
28DE;BRAILLE PATTERN DOTS-234578
28DF;BRAILLE PATTERN DOTS-1234578
28E0;BRAILLE PATTERN DOTS-678
28E1;BRAILLE PATTERN DOTS-1678
28E2;BRAILLE PATTERN DOTS-2678
28E3;BRAILLE PATTERN DOTS-12678
28E4;BRAILLE PATTERN DOTS-3678
28E5;BRAILLE PATTERN DOTS-13678
28E6;BRAILLE PATTERN DOTS-23678
28E7;BRAILLE PATTERN DOTS-123678
28E8;BRAILLE PATTERN DOTS-4678
28E9;BRAILLE PATTERN DOTS-14678
28EA;BRAILLE PATTERN DOTS-24678
28EB;BRAILLE PATTERN DOTS-124678
28EC;BRAILLE PATTERN DOTS-34678
28ED;BRAILLE PATTERN DOTS-134678
28EE;BRAILLE PATTERN DOTS-234678
28EF;BRAILLE PATTERN DOTS-1234678
28F0;BRAILLE PATTERN DOTS-5678
28F1;BRAILLE PATTERN DOTS-15678
28F2;BRAILLE PATTERN DOTS-25678
28F3;BRAILLE PATTERN DOTS-125678
28F4;BRAILLE PATTERN DOTS-35678
28F5;BRAILLE PATTERN DOTS-135678
28F6;BRAILLE PATTERN DOTS-235678
28F7;BRAILLE PATTERN DOTS-1235678
28F8;BRAILLE PATTERN DOTS-45678
28F9;BRAILLE PATTERN DOTS-145678
28FA;BRAILLE PATTERN DOTS-245678
28FB;BRAILLE PATTERN DOTS-1245678
28FC;BRAILLE PATTERN DOTS-345678
28FD;BRAILLE PATTERN DOTS-1345678
28FE;BRAILLE PATTERN DOTS-2345678
28FF;BRAILLE PATTERN DOTS-12345678
1FB00;BLOCK SEXTANT-1
1FB01;BLOCK SEXTANT-2
1FB02;BLOCK SEXTANT-12
1FB03;BLOCK SEXTANT-3
1FB04;BLOCK SEXTANT-13
1FB05;BLOCK SEXTANT-23
1FB06;BLOCK SEXTANT-123
1FB07;BLOCK SEXTANT-4
1FB08;BLOCK SEXTANT-14
1FB09;BLOCK SEXTANT-24
1FB0A;BLOCK SEXTANT-124
1FB0B;BLOCK SEXTANT-34
1FB0C;BLOCK SEXTANT-134
1FB0D;BLOCK SEXTANT-234
1FB0E;BLOCK SEXTANT-1234
1FB0F;BLOCK SEXTANT-5
1FB10;BLOCK SEXTANT-15
1FB11;BLOCK SEXTANT-25
1FB12;BLOCK SEXTANT-125
1FB13;BLOCK SEXTANT-35
1FB14;BLOCK SEXTANT-235
1FB15;BLOCK SEXTANT-1235
1FB16;BLOCK SEXTANT-45
1FB17;BLOCK SEXTANT-145
1FB18;BLOCK SEXTANT-245
1FB19;BLOCK SEXTANT-1245
1FB1A;BLOCK SEXTANT-345
1FB1B;BLOCK SEXTANT-1345
1FB1C;BLOCK SEXTANT-2345
1FB1D;BLOCK SEXTANT-12345
1FB1E;BLOCK SEXTANT-6
1FB1F;BLOCK SEXTANT-16
1FB20;BLOCK SEXTANT-26
1FB21;BLOCK SEXTANT-126
1FB22;BLOCK SEXTANT-36
1FB23;BLOCK SEXTANT-136
1FB24;BLOCK SEXTANT-236
1FB25;BLOCK SEXTANT-1236
1FB26;BLOCK SEXTANT-46
1FB27;BLOCK SEXTANT-146
1FB28;BLOCK SEXTANT-1246
1FB29;BLOCK SEXTANT-346
1FB2A;BLOCK SEXTANT-1346
1FB2B;BLOCK SEXTANT-2346
1FB2C;BLOCK SEXTANT-12346
1FB2D;BLOCK SEXTANT-56
1FB2E;BLOCK SEXTANT-156
1FB2F;BLOCK SEXTANT-256
1FB30;BLOCK SEXTANT-1256
1FB31;BLOCK SEXTANT-356
1FB32;BLOCK SEXTANT-1356
1FB33;BLOCK SEXTANT-2356
1FB34;BLOCK SEXTANT-12356
1FB35;BLOCK SEXTANT-456
1FB36;BLOCK SEXTANT-1456
1FB37;BLOCK SEXTANT-2456
1FB38;BLOCK SEXTANT-12456
1FB39;BLOCK SEXTANT-3456
1FB3A;BLOCK SEXTANT-13456
1FB3B;BLOCK SEXTANT-23456
1FB82;UPPER ONE QUARTER BLOCK
1FB83;UPPER THREE EIGHTHS BLOCK
1FB84;UPPER FIVE EIGHTHS BLOCK
1FB85;UPPER THREE QUARTERS BLOCK
1FB86;UPPER SEVEN EIGHTHS BLOCK
1FB87;RIGHT ONE QUARTER BLOCK
1FB88;RIGHT THREE EIGHTHS BLOCK
1FB89;RIGHT FIVE EIGHTHS BLOCK
1FB8A;RIGHT THREE QUARTERS BLOCK
1FB8B;RIGHT SEVEN EIGHTHS BLOCK
1FB90;INVERSE MEDIUM SHADE
