{"settings":{"axes":[{"name":"flow","edges":[40,50],"tolerance":1}],"output":{"better":"lower","low":-1e+100,"high":1e+100},"settle_time":0,"max_gap":1,"min_readings":30},"tally":{"binned":100,"unsteady":0,"out_of_range":0},"bins":[[[0],{"seen":[{"low":44.75,"high":45.25}],"moments":{"count":100,"means":[45,9],"deviations":{"rows":[[6.249999999999998],[0,0]]},"steps":{"rows":[[24.75],[0,0]]},"latest":[45.25,9]},"outline":{"points":[]},"periods":{"list":[{"first":0,"count":8,"means":[45,9]},{"first":8,"count":8,"means":[45,9]},{"first":16,"count":8,"means":[45,9]},{"first":24,"count":8,"means":[45,9]},{"first":32,"count":8,"means":[45,9]},{"first":40,"count":8,"means":[45,9]},{"first":48,"count":8,"means":[45,9]},{"first":56,"count":8,"means":[45,9]},{"first":64,"count":8,"means":[45,9]},{"first":72,"count":8,"means":[45,9]},{"first":80,"count":8,"means":[45,9]},{"first":88,"count":8,"means":[45,9]},{"first":96,"count":4,"means":[45,9]}]}}]]}
