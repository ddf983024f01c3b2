/seasons {"items":[{"id":"0668a13e096f4843f6d8d0e35abe8e33","name":"Cup","furniture_budget":20,"ends":"2027-03-01T12:00:00.093Z","is_over":false,"league":{"players":["ann","bo"],"rounds":3,"round":1,"round_ends":"2027-03-01T10:00:00.093Z"}},{"id":"0668a13e0953f01327186264e4e2e6cf","name":"Spring","furniture_budget":20,"ends":"2027-03-01T12:00:00.086Z","is_over":false}],"next":null}
/raids {"items":[{"id":"0668a13e0a4a08de6db4ebc1ef502915","season":"0668a13e096f4843f6d8d0e35abe8e33","owner":"ann","raider":"bo","revision":1,"round":1,"outcome":"escaped","points":{"to_raider":3,"to_owner":0}},{"id":"0668a13e09c92069259a74f5ae7deb6e","season":"0668a13e0953f01327186264e4e2e6cf","owner":"ann","raider":"bo","revision":1,"outcome":"escaped","points":{"to_raider":3,"to_owner":0}}],"next":null}
/seasons/0668a13e0953f01327186264e4e2e6cf {"id":"0668a13e0953f01327186264e4e2e6cf","name":"Spring","furniture_budget":20,"ends":"2027-03-01T12:00:00.086Z","is_over":false}
/seasons/0668a13e0953f01327186264e4e2e6cf/standings {"items":[{"rank":1,"owner":"bo","revision":1,"points":3,"raid_points":3,"guard_points":0},{"rank":2,"owner":"ann","revision":1,"points":0,"raid_points":0,"guard_points":0}],"next":null}
/seasons/0668a13e0953f01327186264e4e2e6cf/pantry {"revision":1,"map":["........",".##.#.#.","Hn....C.",".##.#.#.","........","........","........","........"],"patrols":[{"start":{"x":3,"y":5},"beats":["look_east","look_east","look_south","look_north"]},{"start":{"x":5,"y":0},"beats":["east","east","south","north","west","west","look_south","look_south"]}],"furniture_cost":17,"safe_route":["east","east","east","east","wait","east","east","wait","west","west","west","west","west","west"]}
/raids/0668a13e09c92069259a74f5ae7deb6e {"id":"0668a13e09c92069259a74f5ae7deb6e","season":"0668a13e0953f01327186264e4e2e6cf","owner":"ann","raider":"bo","revision":1,"outcome":"escaped","points":{"to_raider":3,"to_owner":0},"map":["........",".##.#.#.","Hn....C.",".##.#.#.","........","........","........","........"],"turn_limit":40,"watched":[{"turn":0,"mouse":{"x":0,"y":2},"has_cheese":false,"cats":[{"at":{"x":3,"y":5},"facing":"east","is_eating":false},{"at":{"x":5,"y":0},"facing":"east","is_eating":false}],"crumbs":[],"picture":[".....>--",".##.#.#.","mn....C.",".##.#.#.","........","...>----","........","........"]},{"turn":1,"mouse":{"x":0,"y":2},"has_cheese":false,"cats":[{"at":{"x":3,"y":5},"facing":"east","is_eating":false},{"at":{"x":6,"y":0},"facing":"east","is_eating":false}],"crumbs":[],"picture":["......>-",".##.#.#.","mn....C.",".##.#.#.","........","...>----","........","........"]},{"turn":2,"mouse":{"x":0,"y":2},"has_cheese":false,"cats":[{"at":{"x":3,"y":5},"facing":"east","is_eating":false},{"at":{"x":7,"y":0},"facing":"east","is_eating":false}],"crumbs":[],"picture":[".......>",".##.#.#.","mn....C.",".##.#.#.","........","...>----","........","........"]},{"turn":3,"mouse":{"x":0,"y":2},"has_cheese":false,"cats":[{"at":{"x":3,"y":5},"facing":"south","is_eating":false},{"at":{"x":7,"y":1},"facing":"south","is_eating":false}],"crumbs":[],"picture":["........",".##.#.#v","mn....C|",".##.#.#|",".......|","...v...|","...|...|","...|...|"]},{"turn":4,"mouse":{"x":0,"y":2},"has_cheese":false,"cats":[{"at":{"x":3,"y":5},"facing":"north","is_eating":false},{"at":{"x":7,"y":0},"facing":"north","is_eating":false}],"crumbs":[],"picture":["...|...^",".##|#.#.","mn.|..C.",".##|#.#.","...|....","...^....","........","........"]},{"turn":5,"mouse":{"x":0,"y":2},"has_cheese":false,"cats":[{"at":{"x":3,"y":5},"facing":"east","is_eating":false},{"at":{"x":6,"y":0},"facing":"west","is_eating":false}],"crumbs":[],"picture":["------<.",".##.#.#.","mn....C.",".##.#.#.","........","...>----","........","........"]},{"turn":6,"mouse":{"x":0,"y":2},"has_cheese":false,"cats":[{"at":{"x":3,"y":5},"facing":"east","is_eating":false},{"at":{"x":5,"y":0},"facing":"west","is_eating":false}],"crumbs":[],"picture":["-----<..",".##.#.#.","mn....C.",".##.#.#.","........","...>----","........","........"]}],"plan":["east","east","east","east","east","east","east","west","west","west","west","west","west","west"],"replay":[{"turn":0,"mouse":{"x":0,"y":2},"has_cheese":false,"cats":[{"at":{"x":3,"y":5},"facing":"east","is_eating":false},{"at":{"x":5,"y":0},"facing":"east","is_eating":false}],"crumbs":[],"picture":[".....>--",".##.#.#.","mn....C.",".##.#.#.","........","...>----","........","........"]},{"turn":1,"mouse":{"x":1,"y":2},"has_cheese":false,"cats":[{"at":{"x":3,"y":5},"facing":"east","is_eating":false},{"at":{"x":6,"y":0},"facing":"east","is_eating":false}],"crumbs":[],"picture":["......>-",".##.#.#.","Hm....C.",".##.#.#.","........","...>----","........","........"]},{"turn":2,"mouse":{"x":2,"y":2},"has_cheese":false,"cats":[{"at":{"x":3,"y":5},"facing":"east","is_eating":false},{"at":{"x":7,"y":0},"facing":"east","is_eating":false}],"crumbs":[],"picture":[".......>",".##.#.#.","Hnm...C.",".##.#.#.","........","...>----","........","........"]},{"turn":3,"mouse":{"x":3,"y":2},"has_cheese":false,"cats":[{"at":{"x":3,"y":5},"facing":"south","is_eating":false},{"at":{"x":7,"y":1},"facing":"south","is_eating":false}],"crumbs":[],"picture":["........",".##.#.#v","Hn.m..C|",".##.#.#|",".......|","...v...|","...|...|","...|...|"]},{"turn":4,"mouse":{"x":4,"y":2},"has_cheese":false,"cats":[{"at":{"x":3,"y":5},"facing":"north","is_eating":false},{"at":{"x":7,"y":0},"facing":"north","is_eating":false}],"crumbs":[],"picture":["...|...^",".##|#.#.","Hn.|m.C.",".##|#.#.","...|....","...^....","........","........"]},{"turn":5,"mouse":{"x":5,"y":2},"has_cheese":false,"cats":[{"at":{"x":3,"y":5},"facing":"east","is_eating":false},{"at":{"x":6,"y":0},"facing":"west","is_eating":false}],"crumbs":[],"picture":["------<.",".##.#.#.","Hn...mC.",".##.#.#.","........","...>----","........","........"]},{"turn":6,"mouse":{"x":6,"y":2},"has_cheese":true,"cats":[{"at":{"x":3,"y":5},"facing":"east","is_eating":false},{"at":{"x":5,"y":0},"facing":"west","is_eating":false}],"crumbs":[],"picture":["-----<..",".##.#.#.","Hn....M.",".##.#.#.","........","...>----","........","........"]},{"turn":7,"mouse":{"x":7,"y":2},"has_cheese":true,"cats":[{"at":{"x":3,"y":5},"facing":"south","is_eating":false},{"at":{"x":5,"y":0},"facing":"south","is_eating":false}],"crumbs":[],"picture":[".....v..",".##.#|#.","Hn...|.M",".##.#|#.",".....|..","...v.|..","...|.|..","...|.|.."]},{"turn":8,"mouse":{"x":6,"y":2},"has_cheese":true,"cats":[{"at":{"x":3,"y":5},"facing":"north","is_eating":false},{"at":{"x":5,"y":0},"facing":"south","is_eating":false}],"crumbs":[],"picture":["...|.v..",".##|#|#.","Hn.|.|M.",".##|#|#.","...|.|..","...^.|..",".....|..",".....|.."]},{"turn":9,"mouse":{"x":5,"y":2},"has_cheese":true,"cats":[{"at":{"x":3,"y":5},"facing":"east","is_eating":false},{"at":{"x":6,"y":0},"facing":"east","is_eating":false}],"crumbs":[],"picture":["......>-",".##.#.#.","Hn...M..",".##.#.#.","........","...>----","........","........"]},{"turn":10,"mouse":{"x":4,"y":2},"has_cheese":true,"cats":[{"at":{"x":3,"y":5},"facing":"east","is_eating":false},{"at":{"x":7,"y":0},"facing":"east","is_eating":false}],"crumbs":[],"picture":[".......>",".##.#.#.","Hn..M...",".##.#.#.","........","...>----","........","........"]},{"turn":11,"mouse":{"x":3,"y":2},"has_cheese":true,"cats":[{"at":{"x":3,"y":5},"facing":"south","is_eating":false},{"at":{"x":7,"y":1},"facing":"south","is_eating":false}],"crumbs":[],"picture":["........",".##.#.#v","Hn.M...|",".##.#.#|",".......|","...v...|","...|...|","...|...|"]},{"turn":12,"mouse":{"x":2,"y":2},"has_cheese":true,"cats":[{"at":{"x":3,"y":5},"facing":"north","is_eating":false},{"at":{"x":7,"y":0},"facing":"north","is_eating":false}],"crumbs":[],"picture":["...|...^",".##|#.#.","HnM|....",".##|#.#.","...|....","...^....","........","........"]},{"turn":13,"mouse":{"x":1,"y":2},"has_cheese":true,"cats":[{"at":{"x":3,"y":5},"facing":"east","is_eating":false},{"at":{"x":6,"y":0},"facing":"west","is_eating":false}],"crumbs":[],"picture":["------<.",".##.#.#.","HM......",".##.#.#.","........","...>----","........","........"]},{"turn":14,"mouse":{"x":0,"y":2},"has_cheese":true,"cats":[{"at":{"x":3,"y":5},"facing":"east","is_eating":false},{"at":{"x":5,"y":0},"facing":"west","is_eating":false}],"crumbs":[],"picture":["-----<..",".##.#.#.","Mn......",".##.#.#.","........","...>----","........","........"]}]}
/seasons/0668a13e096f4843f6d8d0e35abe8e33 {"id":"0668a13e096f4843f6d8d0e35abe8e33","name":"Cup","furniture_budget":20,"ends":"2027-03-01T12:00:00.093Z","is_over":false,"league":{"players":["ann","bo"],"rounds":3,"round":1,"round_ends":"2027-03-01T10:00:00.093Z"}}
/seasons/0668a13e096f4843f6d8d0e35abe8e33/standings {"items":[{"rank":1,"owner":"bo","revision":1,"points":3,"raid_points":3,"guard_points":0},{"rank":2,"owner":"ann","revision":1,"points":0,"raid_points":0,"guard_points":0}],"next":null}
/seasons/0668a13e096f4843f6d8d0e35abe8e33/pantry {"revision":1,"map":["........",".##.#.#.","Hn....C.",".##.#.#.","........","........","........","........"],"patrols":[{"start":{"x":3,"y":5},"beats":["look_east","look_east","look_south","look_north"]},{"start":{"x":5,"y":0},"beats":["east","east","south","north","west","west","look_south","look_south"]}],"furniture_cost":17,"safe_route":["east","east","east","east","wait","east","east","wait","west","west","west","west","west","west"]}
/raids/0668a13e0a4a08de6db4ebc1ef502915 {"id":"0668a13e0a4a08de6db4ebc1ef502915","season":"0668a13e096f4843f6d8d0e35abe8e33","owner":"ann","raider":"bo","revision":1,"round":1,"outcome":"escaped","points":{"to_raider":3,"to_owner":0},"map":["........",".##.#.#.","Hn....C.",".##.#.#.","........","........","........","........"],"turn_limit":40,"watched":[{"turn":0,"mouse":{"x":0,"y":2},"has_cheese":false,"cats":[{"at":{"x":3,"y":5},"facing":"east","is_eating":false},{"at":{"x":5,"y":0},"facing":"east","is_eating":false}],"crumbs":[],"picture":[".....>--",".##.#.#.","mn....C.",".##.#.#.","........","...>----","........","........"]},{"turn":1,"mouse":{"x":0,"y":2},"has_cheese":false,"cats":[{"at":{"x":3,"y":5},"facing":"east","is_eating":false},{"at":{"x":6,"y":0},"facing":"east","is_eating":false}],"crumbs":[],"picture":["......>-",".##.#.#.","mn....C.",".##.#.#.","........","...>----","........","........"]},{"turn":2,"mouse":{"x":0,"y":2},"has_cheese":false,"cats":[{"at":{"x":3,"y":5},"facing":"east","is_eating":false},{"at":{"x":7,"y":0},"facing":"east","is_eating":false}],"crumbs":[],"picture":[".......>",".##.#.#.","mn....C.",".##.#.#.","........","...>----","........","........"]},{"turn":3,"mouse":{"x":0,"y":2},"has_cheese":false,"cats":[{"at":{"x":3,"y":5},"facing":"south","is_eating":false},{"at":{"x":7,"y":1},"facing":"south","is_eating":false}],"crumbs":[],"picture":["........",".##.#.#v","mn....C|",".##.#.#|",".......|","...v...|","...|...|","...|...|"]},{"turn":4,"mouse":{"x":0,"y":2},"has_cheese":false,"cats":[{"at":{"x":3,"y":5},"facing":"north","is_eating":false},{"at":{"x":7,"y":0},"facing":"north","is_eating":false}],"crumbs":[],"picture":["...|...^",".##|#.#.","mn.|..C.",".##|#.#.","...|....","...^....","........","........"]},{"turn":5,"mouse":{"x":0,"y":2},"has_cheese":false,"cats":[{"at":{"x":3,"y":5},"facing":"east","is_eating":false},{"at":{"x":6,"y":0},"facing":"west","is_eating":false}],"crumbs":[],"picture":["------<.",".##.#.#.","mn....C.",".##.#.#.","........","...>----","........","........"]},{"turn":6,"mouse":{"x":0,"y":2},"has_cheese":false,"cats":[{"at":{"x":3,"y":5},"facing":"east","is_eating":false},{"at":{"x":5,"y":0},"facing":"west","is_eating":false}],"crumbs":[],"picture":["-----<..",".##.#.#.","mn....C.",".##.#.#.","........","...>----","........","........"]}],"plan":["east","east","east","east","east","east","east","west","west","west","west","west","west","west"],"replay":[{"turn":0,"mouse":{"x":0,"y":2},"has_cheese":false,"cats":[{"at":{"x":3,"y":5},"facing":"east","is_eating":false},{"at":{"x":5,"y":0},"facing":"east","is_eating":false}],"crumbs":[],"picture":[".....>--",".##.#.#.","mn....C.",".##.#.#.","........","...>----","........","........"]},{"turn":1,"mouse":{"x":1,"y":2},"has_cheese":false,"cats":[{"at":{"x":3,"y":5},"facing":"east","is_eating":false},{"at":{"x":6,"y":0},"facing":"east","is_eating":false}],"crumbs":[],"picture":["......>-",".##.#.#.","Hm....C.",".##.#.#.","........","...>----","........","........"]},{"turn":2,"mouse":{"x":2,"y":2},"has_cheese":false,"cats":[{"at":{"x":3,"y":5},"facing":"east","is_eating":false},{"at":{"x":7,"y":0},"facing":"east","is_eating":false}],"crumbs":[],"picture":[".......>",".##.#.#.","Hnm...C.",".##.#.#.","........","...>----","........","........"]},{"turn":3,"mouse":{"x":3,"y":2},"has_cheese":false,"cats":[{"at":{"x":3,"y":5},"facing":"south","is_eating":false},{"at":{"x":7,"y":1},"facing":"south","is_eating":false}],"crumbs":[],"picture":["........",".##.#.#v","Hn.m..C|",".##.#.#|",".......|","...v...|","...|...|","...|...|"]},{"turn":4,"mouse":{"x":4,"y":2},"has_cheese":false,"cats":[{"at":{"x":3,"y":5},"facing":"north","is_eating":false},{"at":{"x":7,"y":0},"facing":"north","is_eating":false}],"crumbs":[],"picture":["...|...^",".##|#.#.","Hn.|m.C.",".##|#.#.","...|....","...^....","........","........"]},{"turn":5,"mouse":{"x":5,"y":2},"has_cheese":false,"cats":[{"at":{"x":3,"y":5},"facing":"east","is_eating":false},{"at":{"x":6,"y":0},"facing":"west","is_eating":false}],"crumbs":[],"picture":["------<.",".##.#.#.","Hn...mC.",".##.#.#.","........","...>----","........","........"]},{"turn":6,"mouse":{"x":6,"y":2},"has_cheese":true,"cats":[{"at":{"x":3,"y":5},"facing":"east","is_eating":false},{"at":{"x":5,"y":0},"facing":"west","is_eating":false}],"crumbs":[],"picture":["-----<..",".##.#.#.","Hn....M.",".##.#.#.","........","...>----","........","........"]},{"turn":7,"mouse":{"x":7,"y":2},"has_cheese":true,"cats":[{"at":{"x":3,"y":5},"facing":"south","is_eating":false},{"at":{"x":5,"y":0},"facing":"south","is_eating":false}],"crumbs":[],"picture":[".....v..",".##.#|#.","Hn...|.M",".##.#|#.",".....|..","...v.|..","...|.|..","...|.|.."]},{"turn":8,"mouse":{"x":6,"y":2},"has_cheese":true,"cats":[{"at":{"x":3,"y":5},"facing":"north","is_eating":false},{"at":{"x":5,"y":0},"facing":"south","is_eating":false}],"crumbs":[],"picture":["...|.v..",".##|#|#.","Hn.|.|M.",".##|#|#.","...|.|..","...^.|..",".....|..",".....|.."]},{"turn":9,"mouse":{"x":5,"y":2},"has_cheese":true,"cats":[{"at":{"x":3,"y":5},"facing":"east","is_eating":false},{"at":{"x":6,"y":0},"facing":"east","is_eating":false}],"crumbs":[],"picture":["......>-",".##.#.#.","Hn...M..",".##.#.#.","........","...>----","........","........"]},{"turn":10,"mouse":{"x":4,"y":2},"has_cheese":true,"cats":[{"at":{"x":3,"y":5},"facing":"east","is_eating":false},{"at":{"x":7,"y":0},"facing":"east","is_eating":false}],"crumbs":[],"picture":[".......>",".##.#.#.","Hn..M...",".##.#.#.","........","...>----","........","........"]},{"turn":11,"mouse":{"x":3,"y":2},"has_cheese":true,"cats":[{"at":{"x":3,"y":5},"facing":"south","is_eating":false},{"at":{"x":7,"y":1},"facing":"south","is_eating":false}],"crumbs":[],"picture":["........",".##.#.#v","Hn.M...|",".##.#.#|",".......|","...v...|","...|...|","...|...|"]},{"turn":12,"mouse":{"x":2,"y":2},"has_cheese":true,"cats":[{"at":{"x":3,"y":5},"facing":"north","is_eating":false},{"at":{"x":7,"y":0},"facing":"north","is_eating":false}],"crumbs":[],"picture":["...|...^",".##|#.#.","HnM|....",".##|#.#.","...|....","...^....","........","........"]},{"turn":13,"mouse":{"x":1,"y":2},"has_cheese":true,"cats":[{"at":{"x":3,"y":5},"facing":"east","is_eating":false},{"at":{"x":6,"y":0},"facing":"west","is_eating":false}],"crumbs":[],"picture":["------<.",".##.#.#.","HM......",".##.#.#.","........","...>----","........","........"]},{"turn":14,"mouse":{"x":0,"y":2},"has_cheese":true,"cats":[{"at":{"x":3,"y":5},"facing":"east","is_eating":false},{"at":{"x":5,"y":0},"facing":"west","is_eating":false}],"crumbs":[],"picture":["-----<..",".##.#.#.","Mn......",".##.#.#.","........","...>----","........","........"]}]}
/seasons/0668a13e096f4843f6d8d0e35abe8e33/targets {"round":1,"items":[{"owner":"bo","revision":1,"points_left":3}]}
