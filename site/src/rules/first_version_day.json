{"setup":{"lunch":[{"size":5,"since":0},{"size":4,"since":0},{"size":4,"since":0},{"size":3,"since":0},{"size":2,"since":0},{"size":1,"since":0}],"spoonfuls":9,"troubles":[{"mishap":"noise","begins":0,"due":30},{"mishap":"keys","begins":0,"due":25},{"mishap":"bell","begins":20,"due":55},{"mishap":"custard","begins":36,"due":60},{"mishap":"register","begins":50,"due":85},{"mishap":"inspector","begins":68,"due":95},{"mishap":"hamster","begins":82,"due":115},{"mishap":"recorders","begins":100,"due":130},{"mishap":"squirrel","begins":114,"due":145}]},"now":20,"staff":[{"body":{"size":5,"since":0},"bound_for":"kitchen","free_at":2},{"body":{"size":4,"since":0},"bound_for":"classroom","free_at":22},{"body":{"size":3,"since":2},"bound_for":"staff_room","free_at":0},{"body":{"size":3,"since":0},"bound_for":"staff_room","free_at":0},{"body":{"size":2,"since":0},"bound_for":"drain","free_at":10},{"body":{"size":1,"since":0},"bound_for":"staff_room","free_at":0}],"agenda":[{"who":"pomfret","task":{"carry":["kitchen_door","singh"]},"from":"staff_room","to":"kitchen","starts":0,"ends":2},{"who":"singh","task":{"walk":"sink_pipe"},"from":"kitchen","to":"drain","starts":2,"ends":5},{"who":"singh","task":{"work":"keys"},"from":"drain","to":"drain","starts":5,"ends":10},{"who":"okafor","task":{"walk":"staff_door"},"from":"staff_room","to":"hall","starts":2,"ends":5},{"who":"okafor","task":{"walk":"main_stairs"},"from":"hall","to":"landing","starts":5,"ends":9},{"who":"okafor","task":{"walk":"class_door"},"from":"landing","to":"classroom","starts":9,"ends":12},{"who":"okafor","task":{"work":"noise"},"from":"classroom","to":"classroom","starts":12,"ends":22}],"servings":[{"who":"lin","minute":2,"size":3}],"fixes":[{"who":"singh","mishap":"keys","minute":10,"size":2}]}
