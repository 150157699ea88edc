catalog,shape,part,x,y
27/002,Jars,rim,-55.3,24.4
27/002,Jars,rim,-39.5,11.2
27/002,Jars,rim,-20.3,2.9
27/002,Jars,rim,0.3,-0.2
27/002,Jars,rim,20.5,2.7
27/002,Jars,rim,39.2,11.1
27/002,Jars,rim,55.3,24.4
27/002,Jars,outer,0,0
27/002,Jars,outer,-9,10.5
27/002,Jars,outer,-12.2,16.2
27/002,Jars,outer,-13,23
27/002,Jars,outer,4.2,35.8
27/002,Jars,outer,14.2,46.5
27/002,Jars,outer,22.8,59.5
27/002,Jars,outer,28,73.5
27/002,Jars,outer,30,88.5
27/002,Jars,outer,29.2,103
27/002,Jars,outer,24,124
27/002,Jars,inner,0.3,-3
27/002,Jars,inner,-2.4,-5.3
27/002,Jars,inner,-5.3,-4.6
27/002,Jars,inner,-14.6,6.3
27/002,Jars,inner,-18.9,14.1
27/002,Jars,inner,-18.3,27.5
27/002,Jars,inner,-0.3,41.1
27/002,Jars,inner,8.7,50.8
27/002,Jars,inner,16.5,62.7
27/002,Jars,inner,21.2,75.2
27/002,Jars,inner,23,88.8
27/002,Jars,inner,22.3,101.8
27/002,Jars,inner,17.2,122.3
27/004,Bowls,rim,-60.1,23.6
27/004,Bowls,rim,-42.1,10.2
27/004,Bowls,rim,-21.7,2.5
27/004,Bowls,rim,-0.1,0.3
27/004,Bowls,rim,21.7,2.3
27/004,Bowls,rim,42.3,10.5
27/004,Bowls,rim,60.0,22.9
27/004,Bowls,outer,0,0
27/004,Bowls,outer,-0.8,15
27/004,Bowls,outer,-3,25.5
27/004,Bowls,outer,-7,36.5
27/004,Bowls,outer,-13.2,47
27/004,Bowls,outer,-21.8,57
27/004,Bowls,outer,-31.5,64.8
27/004,Bowls,outer,-48,73
27/004,Bowls,inner,-1.4,-2.2
27/004,Bowls,inner,-4.4,-2.3
27/004,Bowls,inner,-6,-0.3
27/004,Bowls,inner,-6.7,14.3
27/004,Bowls,inner,-8.8,23.8
27/004,Bowls,inner,-12.4,33.9
27/004,Bowls,inner,-18.1,43.5
27/004,Bowls,inner,-25.9,52.7
27/004,Bowls,inner,-34.6,59.6
27/004,Bowls,inner,-50.7,67.6
27/006,Cups,rim,-39.1,22.5
27/006,Cups,rim,-29.0,10.5
27/006,Cups,rim,-15.0,2.6
27/006,Cups,rim,-0.2,-0.0
27/006,Cups,rim,15.6,2.6
27/006,Cups,rim,29.2,10.3
27/006,Cups,rim,38.8,22.5
27/006,Cups,outer,0,0
27/006,Cups,outer,-3.8,9
27/006,Cups,outer,-4.5,16
27/006,Cups,outer,-3.5,24
27/006,Cups,outer,-2,32
27/006,Cups,outer,0,40
27/006,Cups,outer,-0.8,48.5
27/006,Cups,outer,-4.2,57.5
27/006,Cups,outer,-9,64.5
27/006,Cups,outer,-18,72
27/006,Cups,inner,-0.4,-1.7
27/006,Cups,inner,-2.2,-2.4
27/006,Cups,inner,-3.7,-1.5
27/006,Cups,inner,-7.6,7.9
27/006,Cups,inner,-8.5,16.1
27/006,Cups,inner,-7.5,24.6
27/006,Cups,inner,-5.9,32.9
27/006,Cups,inner,-4,40.3
27/006,Cups,inner,-4.6,47.6
27/006,Cups,inner,-7.8,55.7
27/006,Cups,inner,-11.9,61.7
27/006,Cups,inner,-20.6,68.9
27/008,Jars,rim,-51.9,36.1
27/008,Jars,rim,-39.9,17.4
27/008,Jars,rim,-21.8,4.4
27/008,Jars,rim,0.3,0.1
27/008,Jars,rim,21.7,4.7
27/008,Jars,rim,39.8,17.3
27/008,Jars,rim,51.8,36.2
27/008,Jars,outer,0,0
27/008,Jars,outer,2,5
27/008,Jars,outer,0,10
27/008,Jars,outer,-6,12
27/008,Jars,outer,-8,26
27/008,Jars,outer,-6,42
27/008,Jars,outer,14,52
27/008,Jars,outer,32,66
27/008,Jars,outer,44,84
27/008,Jars,outer,50,104
27/008,Jars,inner,-3,-3
27/008,Jars,inner,-8,-3
27/008,Jars,inner,-12,1
27/008,Jars,inner,-15,26
27/008,Jars,inner,-12,47
27/008,Jars,inner,10,58
27/008,Jars,inner,27,71
27/008,Jars,inner,38,87
27/008,Jars,inner,43,105
27/011,Bowls,rim,-56.8,15.8
27/011,Bowls,rim,-38.9,7.0
27/011,Bowls,rim,-19.9,2.0
27/011,Bowls,rim,-0.1,0.2
27/011,Bowls,rim,19.8,1.7
27/011,Bowls,rim,39.0,7.1
27/011,Bowls,rim,56.7,15.4
27/011,Bowls,outer,0,0
27/011,Bowls,outer,-5.2,9
27/011,Bowls,outer,-7.2,15
27/011,Bowls,outer,-7.8,21
27/011,Bowls,outer,-6.8,27
27/011,Bowls,outer,-3,36
27/011,Bowls,outer,-15.8,52.5
27/011,Bowls,outer,-27,62
27/011,Bowls,outer,-48,74
27/011,Bowls,inner,-0.2,-2.6
27/011,Bowls,inner,-2.8,-4.1
27/011,Bowls,inner,-5.2,-3
27/011,Bowls,inner,-10.7,6.4
27/011,Bowls,inner,-13.1,13.8
27/011,Bowls,inner,-13.7,21.2
27/011,Bowls,inner,-12.5,28.8
27/011,Bowls,inner,-8.7,34
27/011,Bowls,inner,-20.2,48.4
27/011,Bowls,inner,-30.3,57
27/011,Bowls,inner,-51,68.8
27/012,Bowls,rim,-65.5,34.3
27/012,Bowls,rim,-47.7,16.0
27/012,Bowls,rim,-24.9,4.1
27/012,Bowls,rim,0.4,-0.3
27/012,Bowls,rim,25.1,3.6
27/012,Bowls,rim,47.9,15.8
27/012,Bowls,rim,65.9,34.0
27/012,Bowls,outer,0,0
27/012,Bowls,outer,6.8,9
27/012,Bowls,outer,9,16
27/012,Bowls,outer,9,24
27/012,Bowls,outer,4.8,34
27/012,Bowls,outer,-3.8,46
27/012,Bowls,outer,-14.5,56
27/012,Bowls,outer,-34,68
27/012,Bowls,inner,-2.9,-0.9
27/012,Bowls,inner,-5.7,1.2
27/012,Bowls,inner,-5.6,4.2
27/012,Bowls,inner,0.6,12.4
27/012,Bowls,inner,2.1,17
27/012,Bowls,inner,2.2,22.4
27/012,Bowls,inner,-1.3,30.5
27/012,Bowls,inner,-9,41.4
27/012,Bowls,inner,-18.6,50.3
27/012,Bowls,inner,-37.7,62
27/015,Jars,rim,-38.5,11.5
27/015,Jars,rim,-26.5,4.8
27/015,Jars,rim,-13.4,1.4
27/015,Jars,rim,-0.1,0.0
27/015,Jars,rim,13.0,1.6
27/015,Jars,rim,26.2,5.1
27/015,Jars,rim,38.2,11.3
27/015,Jars,outer,0,0
27/015,Jars,outer,15,10.5
27/015,Jars,outer,24.5,20.5
27/015,Jars,outer,33.5,33.5
27/015,Jars,outer,39.5,48
27/015,Jars,outer,42.5,64
27/015,Jars,outer,43,78
27/015,Jars,outer,40,96
27/015,Jars,inner,-3.4,0
27/015,Jars,inner,-5.7,3.3
27/015,Jars,inner,-4.6,6.6
27/015,Jars,inner,9.9,16.6
27/015,Jars,inner,18.3,25.5
27/015,Jars,inner,26.5,37.3
27/015,Jars,inner,31.8,50.3
27/015,Jars,inner,34.6,64.9
27/015,Jars,inner,35,77.4
27/015,Jars,inner,32.1,94.7
27/019,Bowls,rim,-48.4,11.7
27/019,Bowls,rim,-33.0,5.4
27/019,Bowls,rim,-16.5,1.3
27/019,Bowls,rim,0.0,0.1
27/019,Bowls,rim,16.8,1.4
27/019,Bowls,rim,33.0,5.2
27/019,Bowls,rim,48.7,11.9
27/019,Bowls,outer,0,0
27/019,Bowls,outer,0,8
27/019,Bowls,outer,12,9
27/019,Bowls,outer,17,14
27/019,Bowls,outer,16,20
27/019,Bowls,outer,13,20
27/019,Bowls,outer,11,15
27/019,Bowls,outer,-2,16
27/019,Bowls,outer,-9,36
27/019,Bowls,outer,-22,56
27/019,Bowls,outer,-38,70
27/019,Bowls,inner,-2,-2
27/019,Bowls,inner,-5,-2
27/019,Bowls,inner,-7,0
27/019,Bowls,inner,-8,14
27/019,Bowls,inner,-15,33
27/019,Bowls,inner,-27,52
27/019,Bowls,inner,-42,65
27/023,Bowls,rim,-96.6,74.8
27/023,Bowls,rim,-76.4,35.9
27/023,Bowls,rim,-42.2,9.2
27/023,Bowls,rim,0.2,-0.0
27/023,Bowls,rim,42.3,9.6
27/023,Bowls,rim,76.8,35.8
27/023,Bowls,rim,96.6,74.5
27/023,Bowls,outer,0,0
27/023,Bowls,outer,-4,14
27/023,Bowls,outer,-13,28
27/023,Bowls,outer,-22,34
27/023,Bowls,outer,-88,33
27/023,Bowls,inner,-2,-2
27/023,Bowls,inner,-5,-2
27/023,Bowls,inner,-7,0
27/023,Bowls,inner,-10,12
27/023,Bowls,inner,-18,23
27/023,Bowls,inner,-25,27
27/023,Bowls,inner,-88,26
27/027,Jars,rim,-38.5,8.0
27/027,Jars,rim,-26.0,3.7
27/027,Jars,rim,-13.2,1.1
27/027,Jars,rim,0.0,0.4
27/027,Jars,rim,13.3,1.0
27/027,Jars,rim,26.4,3.6
27/027,Jars,rim,38.8,8.2
27/027,Jars,outer,0,0
27/027,Jars,outer,-7.2,8.4
27/027,Jars,outer,-9.8,13
27/027,Jars,outer,-10.4,18.4
27/027,Jars,outer,3.4,28.6
27/027,Jars,outer,11.4,37.2
27/027,Jars,outer,18.2,47.6
27/027,Jars,outer,22.4,58.8
27/027,Jars,outer,24,70.8
27/027,Jars,outer,23.4,82.4
27/027,Jars,outer,19.2,99.2
27/027,Jars,inner,0.2,-2.4
27/027,Jars,inner,-1.9,-4.2
27/027,Jars,inner,-4.3,-3.6
27/027,Jars,inner,-11.7,5
27/027,Jars,inner,-15.1,11.3
27/027,Jars,inner,-14.7,22
27/027,Jars,inner,-0.3,32.8
27/027,Jars,inner,7,40.6
27/027,Jars,inner,13.2,50.1
27/027,Jars,inner,17,60.2
27/027,Jars,inner,18.4,71
27/027,Jars,inner,17.9,81.5
27/027,Jars,inner,13.8,97.8
27/030,Bowls,rim,-39.9,12.5
27/030,Bowls,rim,-27.6,5.4
27/030,Bowls,rim,-14.2,1.4
27/030,Bowls,rim,0.1,0.4
27/030,Bowls,rim,14.5,1.2
27/030,Bowls,rim,27.6,6.0
27/030,Bowls,rim,40.2,12.4
27/030,Bowls,outer,0,0
27/030,Bowls,outer,-3.9,6.8
27/030,Bowls,outer,-5.4,11.2
27/030,Bowls,outer,-5.8,15.8
27/030,Bowls,outer,-5.1,20.2
27/030,Bowls,outer,-2.2,27
27/030,Bowls,outer,-11.8,39.4
27/030,Bowls,outer,-20.2,46.5
27/030,Bowls,outer,-36,55.5
27/030,Bowls,inner,-0.2,-1.9
27/030,Bowls,inner,-2.1,-3.1
27/030,Bowls,inner,-3.9,-2.3
27/030,Bowls,inner,-8,4.8
27/030,Bowls,inner,-9.8,10.3
27/030,Bowls,inner,-10.3,15.9
27/030,Bowls,inner,-9.4,21.6
27/030,Bowls,inner,-6.5,25.5
27/030,Bowls,inner,-15.1,36.3
27/030,Bowls,inner,-22.7,42.8
27/030,Bowls,inner,-38.2,51.6
27/031a,Bowls,rim,-10.4,0.3
27/031a,Bowls,rim,-7.1,-0.0
27/031a,Bowls,rim,-3.5,0.5
27/031a,Bowls,rim,0.1,-0.0
27/031a,Bowls,rim,4.0,-0.0
27/031a,Bowls,rim,6.9,0.2
27/031a,Bowls,rim,10.5,0.5
27/031a,Bowls,outer,0,0
27/031a,Bowls,outer,0,7.2
27/031a,Bowls,outer,10.8,8.1
27/031a,Bowls,outer,15.3,12.6
27/031a,Bowls,outer,14.4,18
27/031a,Bowls,outer,11.7,18
27/031a,Bowls,outer,9.9,13.5
27/031a,Bowls,outer,-1.8,14.4
27/031a,Bowls,outer,-8.1,32.4
27/031a,Bowls,outer,-19.8,50.4
27/031a,Bowls,outer,-34.2,63
27/031a,Bowls,inner,-1.8,-1.8
27/031a,Bowls,inner,-4.5,-1.8
27/031a,Bowls,inner,-6.3,0
27/031a,Bowls,inner,-7.2,12.6
27/031a,Bowls,inner,-13.5,29.7
27/031a,Bowls,inner,-24.3,46.8
27/031a,Bowls,inner,-37.8,58.5
27/031b,Bowls,rim,-91.4,107.3
27/031b,Bowls,rim,-93.4,57.1
27/031b,Bowls,rim,-58.5,15.6
27/031b,Bowls,rim,-0.0,-0.5
27/031b,Bowls,rim,58.3,15.8
27/031b,Bowls,rim,93.5,57.0
27/031b,Bowls,rim,91.8,107.3
27/031b,Bowls,outer,0,0
27/031b,Bowls,outer,5.4,7.2
27/031b,Bowls,outer,7.2,12.8
27/031b,Bowls,outer,7.2,19.2
27/031b,Bowls,outer,3.8,27.2
27/031b,Bowls,outer,-3,36.8
27/031b,Bowls,outer,-11.6,44.8
27/031b,Bowls,outer,-27.2,54.4
27/031b,Bowls,inner,-2.3,-0.7
27/031b,Bowls,inner,-4.5,1
27/031b,Bowls,inner,-4.5,3.4
27/031b,Bowls,inner,0.5,9.9
27/031b,Bowls,inner,1.7,13.6
27/031b,Bowls,inner,1.7,17.9
27/031b,Bowls,inner,-1,24.4
27/031b,Bowls,inner,-7.2,33.1
27/031b,Bowls,inner,-14.9,40.3
27/031b,Bowls,inner,-30.1,49.6
27/035,Jars,rim,-7.2,0.1
27/035,Jars,rim,-4.7,0.0
27/035,Jars,rim,-2.3,-0.0
27/035,Jars,rim,-0.1,-0.2
27/035,Jars,rim,2.7,-0.2
27/035,Jars,rim,4.6,0.2
27/035,Jars,rim,7.4,0.5
27/035,Jars,outer,0,0
27/035,Jars,outer,1.6,4
27/035,Jars,outer,0,8
27/035,Jars,outer,-4.8,9.6
27/035,Jars,outer,-6.4,20.8
27/035,Jars,outer,-4.8,33.6
27/035,Jars,outer,11.2,41.6
27/035,Jars,outer,25.6,52.8
27/035,Jars,outer,35.2,67.2
27/035,Jars,outer,40,83.2
27/035,Jars,inner,-2.4,-2.4
27/035,Jars,inner,-6.4,-2.4
27/035,Jars,inner,-9.6,0.8
27/035,Jars,inner,-12,20.8
27/035,Jars,inner,-9.6,37.6
27/035,Jars,inner,8,46.4
27/035,Jars,inner,21.6,56.8
27/035,Jars,inner,30.4,69.6
27/035,Jars,inner,34.4,84
27/040,Bowls,rim,-11.6,1.0
27/040,Bowls,rim,-7.5,0.3
27/040,Bowls,rim,-3.7,0.3
27/040,Bowls,rim,0.0,-0.2
27/040,Bowls,rim,4.2,0.1
27/040,Bowls,rim,7.7,0.4
27/040,Bowls,rim,11.3,1.0
27/040,Bowls,outer,0,0
27/040,Bowls,outer,-0.5,10.5
27/040,Bowls,outer,-2.1,17.8
27/040,Bowls,outer,-4.9,25.5
27/040,Bowls,outer,-9.3,32.9
27/040,Bowls,outer,-15.2,39.9
27/040,Bowls,outer,-22,45.3
27/040,Bowls,outer,-33.6,51.1
27/040,Bowls,inner,-1,-1.5
27/040,Bowls,inner,-3.1,-1.6
27/040,Bowls,inner,-4.2,-0.2
27/040,Bowls,inner,-4.7,10
27/040,Bowls,inner,-6.1,16.7
27/040,Bowls,inner,-8.7,23.7
27/040,Bowls,inner,-12.7,30.4
27/040,Bowls,inner,-18.2,36.9
27/040,Bowls,inner,-24.2,41.7
27/040,Bowls,inner,-35.5,47.3
