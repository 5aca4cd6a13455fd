{"settings":{"axes":[{"name":"x","edges":[0,10],"tolerance":1},{"name":"x","edges":[0,10],"tolerance":1}],"output":{"better":"higher","low":-1e+100,"high":1e+100},"settle_time":0,"max_gap":1,"min_readings":4},"tally":{"binned":4,"unsteady":0,"out_of_range":0},"bins":[[[0,0],{"seen":[{"low":1,"high":9},{"low":1,"high":9}],"moments":{"count":4,"means":[5,5,10],"deviations":{"rows":[[64],[0,64],[63.99999999999999,64,132]]},"steps":{"rows":[[128],[0,64],[128,80,236]]},"latest":[1,9,9]},"outline":{"points":[1,1,9,1,9,9,1,9]}}]]}
