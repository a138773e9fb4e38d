tube,flow_lph,loss_m_per_100m
25mm pipe,100,0.077
25mm pipe,200,0.259
25mm pipe,400,0.871
25mm pipe,700,2.320
25mm pipe,1000,4.330
25mm pipe,1500,8.804
25mm pipe,2500,21.523
25mm pipe,4000,48.991
32mm pipe,100,0.020
32mm pipe,300,0.134
32mm pipe,600,0.452
32mm pipe,1000,1.104
32mm pipe,1500,2.245
32mm pipe,2500,5.488
32mm pipe,4000,12.493
32mm pipe,7000,33.264
50mm pipe,200,0.008
50mm pipe,600,0.053
50mm pipe,1200,0.178
50mm pipe,2500,0.641
50mm pipe,4000,1.460
50mm pipe,7000,3.887
50mm pipe,12000,9.982
50mm pipe,20000,24.404
20mm pipe,50,0.078
20mm pipe,100,0.242
20mm pipe,200,0.814
20mm pipe,400,2.739
20mm pipe,700,7.293
20mm pipe,1000,13.615
20mm pipe,1500,27.680
20mm pipe,2500,67.670
16mm drip/30,50,0.180
16mm drip/30,100,0.606
16mm drip/30,200,2.040
16mm drip/30,350,5.431
16mm drip/30,600,13.948
16mm drip/30,1000,34.099
16mm drip/50,50,0.180
16mm drip/50,100,0.606
16mm drip/50,200,2.040
16mm drip/50,350,5.431
16mm drip/50,600,13.948
16mm drip/50,1000,34.099
8mm drip/30,20,1.293
8mm drip/30,40,4.067
8mm drip/30,70,10.830
8mm drip/30,100,20.217
8mm drip/30,150,41.103
8mm drip/30,250,100.487
