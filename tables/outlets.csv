tube,spacing_cm,head_m,flow_lph
16mm drip/30,30,0.25,0.30
16mm drip/30,30,0.5,0.42
16mm drip/30,30,1,0.60
16mm drip/30,30,1.5,0.73
16mm drip/30,30,2,0.85
16mm drip/30,30,3,1.04
16mm drip/30,30,5,1.34
16mm drip/30,30,10,1.90
16mm drip/50,50,0.25,0.50
16mm drip/50,50,0.5,0.71
16mm drip/50,50,1,1.00
16mm drip/50,50,1.5,1.22
16mm drip/50,50,2,1.41
16mm drip/50,50,3,1.73
16mm drip/50,50,5,2.24
16mm drip/50,50,10,3.16
8mm drip/30,30,0.25,0.15
8mm drip/30,30,0.5,0.21
8mm drip/30,30,1,0.30
8mm drip/30,30,1.5,0.37
8mm drip/30,30,2,0.42
8mm drip/30,30,3,0.52
8mm drip/30,30,5,0.67
8mm drip/30,30,10,0.95
