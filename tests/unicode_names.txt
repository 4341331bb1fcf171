2500;BOX DRAWINGS LIGHT HORIZONTAL
2501;BOX DRAWINGS HEAVY HORIZONTAL
2502;BOX DRAWINGS LIGHT VERTICAL
2503;BOX DRAWINGS HEAVY VERTICAL
2504;BOX DRAWINGS LIGHT TRIPLE DASH HORIZONTAL
2505;BOX DRAWINGS HEAVY TRIPLE DASH HORIZONTAL
2506;BOX DRAWINGS LIGHT TRIPLE DASH VERTICAL
2507;BOX DRAWINGS HEAVY TRIPLE DASH VERTICAL
2508;BOX DRAWINGS LIGHT QUADRUPLE DASH HORIZONTAL
2509;BOX DRAWINGS HEAVY QUADRUPLE DASH HORIZONTAL
250A;BOX DRAWINGS LIGHT QUADRUPLE DASH VERTICAL
250B;BOX DRAWINGS HEAVY QUADRUPLE DASH VERTICAL
250C;BOX DRAWINGS LIGHT DOWN AND RIGHT
250D;BOX DRAWINGS DOWN LIGHT AND RIGHT HEAVY
250E;BOX DRAWINGS DOWN HEAVY AND RIGHT LIGHT
250F;BOX DRAWINGS HEAVY DOWN AND RIGHT
2510;BOX DRAWINGS LIGHT DOWN AND LEFT
2511;BOX DRAWINGS DOWN LIGHT AND LEFT HEAVY
2512;BOX DRAWINGS DOWN HEAVY AND LEFT LIGHT
2513;BOX DRAWINGS HEAVY DOWN AND LEFT
2514;BOX DRAWINGS LIGHT UP AND RIGHT
2515;BOX DRAWINGS UP LIGHT AND RIGHT HEAVY
2516;BOX DRAWINGS UP HEAVY AND RIGHT LIGHT
2517;BOX DRAWINGS HEAVY UP AND RIGHT
2518;BOX DRAWINGS LIGHT UP AND LEFT
2519;BOX DRAWINGS UP LIGHT AND LEFT HEAVY
251A;BOX DRAWINGS UP HEAVY AND LEFT LIGHT
251B;BOX DRAWINGS HEAVY UP AND LEFT
251C;BOX DRAWINGS LIGHT VERTICAL AND RIGHT
251D;BOX DRAWINGS VERTICAL LIGHT AND RIGHT HEAVY
251E;BOX DRAWINGS UP HEAVY AND RIGHT DOWN LIGHT
251F;BOX DRAWINGS DOWN HEAVY AND RIGHT UP LIGHT
2520;BOX DRAWINGS VERTICAL HEAVY AND RIGHT LIGHT
2521;BOX DRAWINGS DOWN LIGHT AND RIGHT UP HEAVY
2522;BOX DRAWINGS UP LIGHT AND RIGHT DOWN HEAVY
2523;BOX DRAWINGS HEAVY VERTICAL AND RIGHT
2524;BOX DRAWINGS LIGHT VERTICAL AND LEFT
2525;BOX DRAWINGS VERTICAL LIGHT AND LEFT HEAVY
2526;BOX DRAWINGS UP HEAVY AND LEFT DOWN LIGHT
2527;BOX DRAWINGS DOWN HEAVY AND LEFT UP LIGHT
2528;BOX DRAWINGS VERTICAL HEAVY AND LEFT LIGHT
2529;BOX DRAWINGS DOWN LIGHT AND LEFT UP HEAVY
252A;BOX DRAWINGS UP LIGHT AND LEFT DOWN HEAVY
252B;BOX DRAWINGS HEAVY VERTICAL AND LEFT
252C;BOX DRAWINGS LIGHT DOWN AND HORIZONTAL
252D;BOX DRAWINGS LEFT HEAVY AND RIGHT DOWN LIGHT
252E;BOX DRAWINGS RIGHT HEAVY AND LEFT DOWN LIGHT
252F;BOX DRAWINGS DOWN LIGHT AND HORIZONTAL HEAVY
2530;BOX DRAWINGS DOWN HEAVY AND HORIZONTAL LIGHT
2531;BOX DRAWINGS RIGHT LIGHT AND LEFT DOWN HEAVY
2532;BOX DRAWINGS LEFT LIGHT AND RIGHT DOWN HEAVY
2533;BOX DRAWINGS HEAVY DOWN AND HORIZONTAL
2534;BOX DRAWINGS LIGHT UP AND HORIZONTAL
2535;BOX DRAWINGS LEFT HEAVY AND RIGHT UP LIGHT
2536;BOX DRAWINGS RIGHT HEAVY AND LEFT UP LIGHT
2537;BOX DRAWINGS UP LIGHT AND HORIZONTAL HEAVY
2538;BOX DRAWINGS UP HEAVY AND HORIZONTAL LIGHT
2539;BOX DRAWINGS RIGHT LIGHT AND LEFT UP HEAVY
253A;BOX DRAWINGS LEFT LIGHT AND RIGHT UP HEAVY
253B;BOX DRAWINGS HEAVY UP AND HORIZONTAL
253C;BOX DRAWINGS LIGHT VERTICAL AND HORIZONTAL
253D;BOX DRAWINGS LEFT HEAVY AND RIGHT VERTICAL LIGHT
253E;BOX DRAWINGS RIGHT HEAVY AND LEFT VERTICAL LIGHT
253F;BOX DRAWINGS VERTICAL LIGHT AND HORIZONTAL HEAVY
2540;BOX DRAWINGS UP HEAVY AND DOWN HORIZONTAL LIGHT
2541;BOX DRAWINGS DOWN HEAVY AND UP HORIZONTAL LIGHT
2542;BOX DRAWINGS VERTICAL HEAVY AND HORIZONTAL LIGHT
2543;BOX DRAWINGS LEFT UP HEAVY AND RIGHT DOWN LIGHT
2544;BOX DRAWINGS RIGHT UP HEAVY AND LEFT DOWN LIGHT
2545;BOX DRAWINGS LEFT DOWN HEAVY AND RIGHT UP LIGHT
2546;BOX DRAWINGS RIGHT DOWN HEAVY AND LEFT UP LIGHT
2547;BOX DRAWINGS DOWN LIGHT AND UP HORIZONTAL HEAVY
2548;BOX DRAWINGS UP LIGHT AND DOWN HORIZONTAL HEAVY
2549;BOX DRAWINGS RIGHT LIGHT AND LEFT VERTICAL HEAVY
254A;BOX DRAWINGS LEFT LIGHT AND RIGHT VERTICAL HEAVY
254B;BOX DRAWINGS HEAVY VERTICAL AND HORIZONTAL
254C;BOX DRAWINGS LIGHT DOUBLE DASH HORIZONTAL
254D;BOX DRAWINGS HEAVY DOUBLE DASH HORIZONTAL
254E;BOX DRAWINGS LIGHT DOUBLE DASH VERTICAL
254F;BOX DRAWINGS HEAVY DOUBLE DASH VERTICAL
2550;BOX DRAWINGS DOUBLE HORIZONTAL
2551;BOX DRAWINGS DOUBLE VERTICAL
2552;BOX DRAWINGS DOWN SINGLE AND RIGHT DOUBLE
2553;BOX DRAWINGS DOWN DOUBLE AND RIGHT SINGLE
2554;BOX DRAWINGS DOUBLE DOWN AND RIGHT
2555;BOX DRAWINGS DOWN SINGLE AND LEFT DOUBLE
2556;BOX DRAWINGS DOWN DOUBLE AND LEFT SINGLE
2557;BOX DRAWINGS DOUBLE DOWN AND LEFT
2558;BOX DRAWINGS UP SINGLE AND RIGHT DOUBLE
2559;BOX DRAWINGS UP DOUBLE AND RIGHT SINGLE
255A;BOX DRAWINGS DOUBLE UP AND RIGHT
255B;BOX DRAWINGS UP SINGLE AND LEFT DOUBLE
255C;BOX DRAWINGS UP DOUBLE AND LEFT SINGLE
255D;BOX DRAWINGS DOUBLE UP AND LEFT
255E;BOX DRAWINGS VERTICAL SINGLE AND RIGHT DOUBLE
255F;BOX DRAWINGS VERTICAL DOUBLE AND RIGHT SINGLE
2560;BOX DRAWINGS DOUBLE VERTICAL AND RIGHT
2561;BOX DRAWINGS VERTICAL SINGLE AND LEFT DOUBLE
2562;BOX DRAWINGS VERTICAL DOUBLE AND LEFT SINGLE
2563;BOX DRAWINGS DOUBLE VERTICAL AND LEFT
2564;BOX DRAWINGS DOWN SINGLE AND HORIZONTAL DOUBLE
2565;BOX DRAWINGS DOWN DOUBLE AND HORIZONTAL SINGLE
2566;BOX DRAWINGS DOUBLE DOWN AND HORIZONTAL
2567;BOX DRAWINGS UP SINGLE AND HORIZONTAL DOUBLE
2568;BOX DRAWINGS UP DOUBLE AND HORIZONTAL SINGLE
2569;BOX DRAWINGS DOUBLE UP AND HORIZONTAL
256A;BOX DRAWINGS VERTICAL SINGLE AND HORIZONTAL DOUBLE
256B;BOX DRAWINGS VERTICAL DOUBLE AND HORIZONTAL SINGLE
256C;BOX DRAWINGS DOUBLE VERTICAL AND HORIZONTAL
256D;BOX DRAWINGS LIGHT ARC DOWN AND RIGHT
256E;BOX DRAWINGS LIGHT ARC DOWN AND LEFT
256F;BOX DRAWINGS LIGHT ARC UP AND LEFT
2570;BOX DRAWINGS LIGHT ARC UP AND RIGHT
2571;BOX DRAWINGS LIGHT DIAGONAL UPPER RIGHT TO LOWER LEFT
2572;BOX DRAWINGS LIGHT DIAGONAL UPPER LEFT TO LOWER RIGHT
2573;BOX DRAWINGS LIGHT DIAGONAL CROSS
2574;BOX DRAWINGS LIGHT LEFT
2575;BOX DRAWINGS LIGHT UP
2576;BOX DRAWINGS LIGHT RIGHT
2577;BOX DRAWINGS LIGHT DOWN
2578;BOX DRAWINGS HEAVY LEFT
2579;BOX DRAWINGS HEAVY UP
257A;BOX DRAWINGS HEAVY RIGHT
257B;BOX DRAWINGS HEAVY DOWN
257C;BOX DRAWINGS LIGHT LEFT AND HEAVY RIGHT
257D;BOX DRAWINGS LIGHT UP AND HEAVY DOWN
257E;BOX DRAWINGS HEAVY LEFT AND LIGHT RIGHT
257F;BOX DRAWINGS HEAVY UP AND LIGHT DOWN
2580;UPPER HALF BLOCK
2581;LOWER ONE EIGHTH BLOCK
2582;LOWER ONE QUARTER BLOCK
2583;LOWER THREE EIGHTHS BLOCK
2584;LOWER HALF BLOCK
2585;LOWER FIVE EIGHTHS BLOCK
2586;LOWER THREE QUARTERS BLOCK
2587;LOWER SEVEN EIGHTHS BLOCK
2588;FULL BLOCK
2589;LEFT SEVEN EIGHTHS BLOCK
258A;LEFT THREE QUARTERS BLOCK
258B;LEFT FIVE EIGHTHS BLOCK
258C;LEFT HALF BLOCK
258D;LEFT THREE EIGHTHS BLOCK
258E;LEFT ONE QUARTER BLOCK
258F;LEFT ONE EIGHTH BLOCK
2590;RIGHT HALF BLOCK
2591;LIGHT SHADE
2592;MEDIUM SHADE
2593;DARK SHADE
2594;UPPER ONE EIGHTH BLOCK
2595;RIGHT ONE EIGHTH BLOCK
2596;QUADRANT LOWER LEFT
2597;QUADRANT LOWER RIGHT
2598;QUADRANT UPPER LEFT
2599;QUADRANT UPPER LEFT AND LOWER LEFT AND LOWER RIGHT
259A;QUADRANT UPPER LEFT AND LOWER RIGHT
259B;QUADRANT UPPER LEFT AND UPPER RIGHT AND LOWER LEFT
259C;QUADRANT UPPER LEFT AND UPPER RIGHT AND LOWER RIGHT
259D;QUADRANT UPPER RIGHT
259E;QUADRANT UPPER RIGHT AND LOWER LEFT
259F;QUADRANT UPPER RIGHT AND LOWER LEFT AND LOWER RIGHT
1FB00;BLOCK SEXTANT-1
1FB01;BLOCK SEXTANT-2
1FB02;BLOCK SEXTANT-12
1FB03;BLOCK SEXTANT-3
1FB04;BLOCK SEXTANT-13
1FB05;BLOCK SEXTANT-23
1FB06;BLOCK SEXTANT-123
1FB07;BLOCK SEXTANT-4
1FB08;BLOCK SEXTANT-14
1FB09;BLOCK SEXTANT-24
1FB0A;BLOCK SEXTANT-124
1FB0B;BLOCK SEXTANT-34
1FB0C;BLOCK SEXTANT-134
1FB0D;BLOCK SEXTANT-234
1FB0E;BLOCK SEXTANT-1234
1FB0F;BLOCK SEXTANT-5
1FB10;BLOCK SEXTANT-15
1FB11;BLOCK SEXTANT-25
1FB12;BLOCK SEXTANT-125
1FB13;BLOCK SEXTANT-35
1FB14;BLOCK SEXTANT-235
1FB15;BLOCK SEXTANT-1235
1FB16;BLOCK SEXTANT-45
1FB17;BLOCK SEXTANT-145
1FB18;BLOCK SEXTANT-245
1FB19;BLOCK SEXTANT-1245
1FB1A;BLOCK SEXTANT-345
1FB1B;BLOCK SEXTANT-1345
1FB1C;BLOCK SEXTANT-2345
1FB1D;BLOCK SEXTANT-12345
1FB1E;BLOCK SEXTANT-6
1FB1F;BLOCK SEXTANT-16
1FB20;BLOCK SEXTANT-26
1FB21;BLOCK SEXTANT-126
1FB22;BLOCK SEXTANT-36
1FB23;BLOCK SEXTANT-136
1FB24;BLOCK SEXTANT-236
1FB25;BLOCK SEXTANT-1236
1FB26;BLOCK SEXTANT-46
1FB27;BLOCK SEXTANT-146
1FB28;BLOCK SEXTANT-1246
1FB29;BLOCK SEXTANT-346
1FB2A;BLOCK SEXTANT-1346
1FB2B;BLOCK SEXTANT-2346
1FB2C;BLOCK SEXTANT-12346
1FB2D;BLOCK SEXTANT-56
1FB2E;BLOCK SEXTANT-156
1FB2F;BLOCK SEXTANT-256
1FB30;BLOCK SEXTANT-1256
1FB31;BLOCK SEXTANT-356
1FB32;BLOCK SEXTANT-1356
1FB33;BLOCK SEXTANT-2356
1FB34;BLOCK SEXTANT-12356
1FB35;BLOCK SEXTANT-456
1FB36;BLOCK SEXTANT-1456
1FB37;BLOCK SEXTANT-2456
1FB38;BLOCK SEXTANT-12456
1FB39;BLOCK SEXTANT-3456
1FB3A;BLOCK SEXTANT-13456
1FB3B;BLOCK SEXTANT-23456
1FB82;UPPER ONE QUARTER BLOCK
1FB83;UPPER THREE EIGHTHS BLOCK
1FB84;UPPER FIVE EIGHTHS BLOCK
1FB85;UPPER THREE QUARTERS BLOCK
1FB86;UPPER SEVEN EIGHTHS BLOCK
1FB87;RIGHT ONE QUARTER BLOCK
1FB88;RIGHT THREE EIGHTHS BLOCK
1FB89;RIGHT FIVE EIGHTHS BLOCK
1FB8A;RIGHT THREE QUARTERS BLOCK
1FB8B;RIGHT SEVEN EIGHTHS BLOCK
1FB90;INVERSE MEDIUM SHADE
