{"settings":{"axes":[{"name":"x","edges":[0,10],"tolerance":1},{"name":"x","edges":[0,10],"tolerance":1}],"output":{"better":"higher","low":-1e+100,"high":1e+100},"settle_time":0,"max_gap":1,"min_readings":4},"tally":{"binned":8,"unsteady":0,"out_of_range":0},"bins":[[[0,0],{"seen":[{"low":0,"high":9},{"low":0,"high":9}],"moments":{"count":8,"means":[2.25,2.25,4.5],"deviations":{"rows":[[85.5],[-40.5,85.5],[45,45,90]]},"steps":{"rows":[[108],[0,27],[108,27,135]]},"latest":[0,9,9]}}]]}
