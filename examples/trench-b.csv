catalog,vessel,shape,part,x,y
321,V4,Bowls,rim,100,0
321,V4,Bowls,rim,96.6,25.9
321,V4,Bowls,rim,86.6,50
321,V4,Bowls,rim,70.7,70.7
321,V4,Bowls,rim,50,86.6
321,V4,Bowls,rim,25.9,96.6
321,V4,Bowls,rim,0,100
321,V4,Bowls,outer,0,0
321,V4,Bowls,outer,-3,18
321,V4,Bowls,outer,-12,36
321,V4,Bowls,outer,-28,50
321,V4,Bowls,inner,-6,0
321,V4,Bowls,inner,-9,17
321,V4,Bowls,inner,-17,33
321,V4,Bowls,inner,-31,45
322,V4,Bowls,rim,101,0
322,V4,Bowls,rim,100.4,10.6
322,V4,Bowls,rim,98.8,21
322,V4,Bowls,rim,96.1,31.2
322,V4,Bowls,rim,92.3,41.1
322,V4,Bowls,rim,87.5,50.5
322,V4,Bowls,rim,81.7,59.4
322,V4,Bowls,outer,0,0
322,V4,Bowls,outer,-3,18
322,V4,Bowls,outer,-12,36
322,V4,Bowls,inner,-6,0
322,V4,Bowls,inner,-9,17
322,V4,Bowls,inner,-17,33
323,V4,Bowls,rim,100,0
323,V4,Bowls,rim,99.9,3.5
323,V4,Bowls,rim,99.8,7
323,V4,Bowls,rim,99.5,10.5
323,V4,Bowls,rim,99,13.9
323,V4,Bowls,rim,98.5,17.4
323,V4,Bowls,rim,97.8,20.8
323,V4,Bowls,outer,0,0
323,V4,Bowls,outer,-3,18
323,V4,Bowls,inner,-6,0
323,V4,Bowls,inner,-9,17
324,,Bowls,rim,80,0
324,,Bowls,rim,76.6,22.9
324,,Bowls,rim,66.8,44
324,,Bowls,rim,51.4,61.3
324,,Bowls,rim,31.7,73.5
324,,Bowls,rim,9.3,79.5
324,,Bowls,rim,-13.9,78.8
324,,Bowls,outer,0,0
324,,Bowls,outer,-3,18
324,,Bowls,outer,-12,36
324,,Bowls,outer,-28,50
324,,Bowls,inner,-6,0
324,,Bowls,inner,-9,17
324,,Bowls,inner,-17,33
324,,Bowls,inner,-31,45
