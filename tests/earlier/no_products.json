{"settings":{"axes":[{"name":"flow","edges":[40,50],"tolerance":1,"noise":0}],"output":{"better":"lower","low":-1e+100,"high":1e+100},"settle_time":0,"max_gap":1,"min_readings":30},"tally":{"binned":32768,"unsteady":0,"out_of_range":0},"bins":[[[0],{"seen":[{"low":42,"high":48}],"moments":{"count":32768,"means":[42.37499999999978,8.474999999999973],"deviations":{"rows":[[69119.9999999995],[13823.99999999999,3420.159999999981]]},"steps":{"rows":[[1116],[219.60000000000014,1358.679999999367]]},"latest":[42,8.3]},"outline":{"points":[]},"periods":{"list":[{"first":0,"count":2048,"means":[42.375,8.5]},{"first":2048,"count":2048,"means":[42.375,8.45]},{"first":4096,"count":2048,"means":[42.374999999999986,8.5]},{"first":6144,"count":2048,"means":[42.374999999999986,8.450000000000003]},{"first":8192,"count":2048,"means":[42.374999999999964,8.5]},{"first":10240,"count":2048,"means":[42.374999999999964,8.449999999999998]},{"first":12288,"count":2048,"means":[42.374999999999964,8.5]},{"first":14336,"count":2048,"means":[42.374999999999964,8.449999999999998]},{"first":16384,"count":2048,"means":[42.3749999999999,8.499999999999988]},{"first":18432,"count":2048,"means":[42.3749999999999,8.45]},{"first":20480,"count":2048,"means":[42.3749999999999,8.499999999999988]},{"first":22528,"count":2048,"means":[42.3749999999999,8.45]},{"first":24576,"count":2048,"means":[42.3749999999999,8.499999999999988]},{"first":26624,"count":2048,"means":[42.3749999999999,8.45]},{"first":28672,"count":2048,"means":[42.3749999999999,8.499999999999988]},{"first":30720,"count":2048,"means":[42.3749999999999,8.45]}]}}]]}
