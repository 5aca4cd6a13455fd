{"settings":{"axes":[{"name":"x","edges":[0,10],"tolerance":1}],"output":{"better":"higher","low":-1e+100,"high":1e+100},"settle_time":0,"max_gap":1,"min_readings":4},"tally":{"binned":4,"unsteady":0,"out_of_range":0},"bins":[[[0],{"seen":[{"low":0,"high":9}],"moments":{"count":4,"means":[4.5,4.5],"deviations":{"rows":[[45],[45,45]]},"steps":{"rows":[[27],[27,27]]},"latest":[9,9]}}]]}
