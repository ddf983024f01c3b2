/seasons {"items":[{"id":"0668a13e0953f01327186264e4e2e6cf","name":"Spring","furniture_budget":20,"ends":"2027-03-02T09:00:00.086Z","is_over":false}],"next":null}
/seasons/0668a13e0953f01327186264e4e2e6cf {"id":"0668a13e0953f01327186264e4e2e6cf","name":"Spring","furniture_budget":20,"ends":"2027-03-02T09:00:00.086Z","is_over":false}
/seasons/0668a13e0953f01327186264e4e2e6cf/standings {"items":[{"rank":1,"owner":"ann","revision":2,"points":1,"raid_points":0,"guard_points":1},{"rank":2,"owner":"bo","revision":1,"points":0,"raid_points":0,"guard_points":0}],"next":null}
/seasons/0668a13e0953f01327186264e4e2e6cf/pantry {"revision":2,"map":["........",".##.#.#.","Hn....C.",".##.#.#.","........","........","........","n......."],"patrols":[{"start":{"x":3,"y":5},"beats":["look_east","look_east","look_south","look_north"]},{"start":{"x":5,"y":0},"beats":["east","east","south","north","west","west","look_south","look_south"]}],"furniture_cost":18,"safe_route":["east","east","east","east","wait","east","east","wait","west","west","west","west","west","west"]}
/raids {"items":[{"id":"0668a13e09e478eb9d2b1c1f88993eed","season":"0668a13e0953f01327186264e4e2e6cf","owner":"ann","raider":"bo","revision":1},{"id":"0668a13e09adc87e9cddd1d220d89d8b","season":"0668a13e0953f01327186264e4e2e6cf","owner":"ann","raider":"bo","revision":1,"outcome":"gave_up","points":{"to_raider":0,"to_owner":1}}],"next":null}
/raids/0668a13e09adc87e9cddd1d220d89d8b {"id":"0668a13e09adc87e9cddd1d220d89d8b","season":"0668a13e0953f01327186264e4e2e6cf","owner":"ann","raider":"bo","revision":1,"outcome":"gave_up","points":{"to_raider":0,"to_owner":1},"map":["........",".##.#.#.","Hn....C.",".##.#.#.","........","........","........","........"],"turn_limit":40,"watched":[{"turn":0,"mouse":{"x":0,"y":2},"has_cheese":false,"cats":[{"at":{"x":3,"y":5},"facing":"east","is_eating":false},{"at":{"x":5,"y":0},"facing":"east","is_eating":false}],"crumbs":[],"picture":[".....>--",".##.#.#.","mn....C.",".##.#.#.","........","...>----","........","........"]},{"turn":1,"mouse":{"x":0,"y":2},"has_cheese":false,"cats":[{"at":{"x":3,"y":5},"facing":"east","is_eating":false},{"at":{"x":6,"y":0},"facing":"east","is_eating":false}],"crumbs":[],"picture":["......>-",".##.#.#.","mn....C.",".##.#.#.","........","...>----","........","........"]},{"turn":2,"mouse":{"x":0,"y":2},"has_cheese":false,"cats":[{"at":{"x":3,"y":5},"facing":"east","is_eating":false},{"at":{"x":7,"y":0},"facing":"east","is_eating":false}],"crumbs":[],"picture":[".......>",".##.#.#.","mn....C.",".##.#.#.","........","...>----","........","........"]},{"turn":3,"mouse":{"x":0,"y":2},"has_cheese":false,"cats":[{"at":{"x":3,"y":5},"facing":"south","is_eating":false},{"at":{"x":7,"y":1},"facing":"south","is_eating":false}],"crumbs":[],"picture":["........",".##.#.#v","mn....C|",".##.#.#|",".......|","...v...|","...|...|","...|...|"]},{"turn":4,"mouse":{"x":0,"y":2},"has_cheese":false,"cats":[{"at":{"x":3,"y":5},"facing":"north","is_eating":false},{"at":{"x":7,"y":0},"facing":"north","is_eating":false}],"crumbs":[],"picture":["...|...^",".##|#.#.","mn.|..C.",".##|#.#.","...|....","...^....","........","........"]},{"turn":5,"mouse":{"x":0,"y":2},"has_cheese":false,"cats":[{"at":{"x":3,"y":5},"facing":"east","is_eating":false},{"at":{"x":6,"y":0},"facing":"west","is_eating":false}],"crumbs":[],"picture":["------<.",".##.#.#.","mn....C.",".##.#.#.","........","...>----","........","........"]},{"turn":6,"mouse":{"x":0,"y":2},"has_cheese":false,"cats":[{"at":{"x":3,"y":5},"facing":"east","is_eating":false},{"at":{"x":5,"y":0},"facing":"west","is_eating":false}],"crumbs":[],"picture":["-----<..",".##.#.#.","mn....C.",".##.#.#.","........","...>----","........","........"]}],"plan":["wait"],"replay":[{"turn":0,"mouse":{"x":0,"y":2},"has_cheese":false,"cats":[{"at":{"x":3,"y":5},"facing":"east","is_eating":false},{"at":{"x":5,"y":0},"facing":"east","is_eating":false}],"crumbs":[],"picture":[".....>--",".##.#.#.","mn....C.",".##.#.#.","........","...>----","........","........"]},{"turn":1,"mouse":{"x":0,"y":2},"has_cheese":false,"cats":[{"at":{"x":3,"y":5},"facing":"east","is_eating":false},{"at":{"x":6,"y":0},"facing":"east","is_eating":false}],"crumbs":[],"picture":["......>-",".##.#.#.","mn....C.",".##.#.#.","........","...>----","........","........"]}]}
/raids/0668a13e09e478eb9d2b1c1f88993eed {"id":"0668a13e09e478eb9d2b1c1f88993eed","season":"0668a13e0953f01327186264e4e2e6cf","owner":"ann","raider":"bo","revision":1,"map":["........",".##.#.#.","Hn....C.",".##.#.#.","........","........","........","........"],"turn_limit":40,"watched":[{"turn":0,"mouse":{"x":0,"y":2},"has_cheese":false,"cats":[{"at":{"x":3,"y":5},"facing":"east","is_eating":false},{"at":{"x":5,"y":0},"facing":"east","is_eating":false}],"crumbs":[],"picture":[".....>--",".##.#.#.","mn....C.",".##.#.#.","........","...>----","........","........"]},{"turn":1,"mouse":{"x":0,"y":2},"has_cheese":false,"cats":[{"at":{"x":3,"y":5},"facing":"east","is_eating":false},{"at":{"x":6,"y":0},"facing":"east","is_eating":false}],"crumbs":[],"picture":["......>-",".##.#.#.","mn....C.",".##.#.#.","........","...>----","........","........"]},{"turn":2,"mouse":{"x":0,"y":2},"has_cheese":false,"cats":[{"at":{"x":3,"y":5},"facing":"east","is_eating":false},{"at":{"x":7,"y":0},"facing":"east","is_eating":false}],"crumbs":[],"picture":[".......>",".##.#.#.","mn....C.",".##.#.#.","........","...>----","........","........"]},{"turn":3,"mouse":{"x":0,"y":2},"has_cheese":false,"cats":[{"at":{"x":3,"y":5},"facing":"south","is_eating":false},{"at":{"x":7,"y":1},"facing":"south","is_eating":false}],"crumbs":[],"picture":["........",".##.#.#v","mn....C|",".##.#.#|",".......|","...v...|","...|...|","...|...|"]},{"turn":4,"mouse":{"x":0,"y":2},"has_cheese":false,"cats":[{"at":{"x":3,"y":5},"facing":"north","is_eating":false},{"at":{"x":7,"y":0},"facing":"north","is_eating":false}],"crumbs":[],"picture":["...|...^",".##|#.#.","mn.|..C.",".##|#.#.","...|....","...^....","........","........"]},{"turn":5,"mouse":{"x":0,"y":2},"has_cheese":false,"cats":[{"at":{"x":3,"y":5},"facing":"east","is_eating":false},{"at":{"x":6,"y":0},"facing":"west","is_eating":false}],"crumbs":[],"picture":["------<.",".##.#.#.","mn....C.",".##.#.#.","........","...>----","........","........"]},{"turn":6,"mouse":{"x":0,"y":2},"has_cheese":false,"cats":[{"at":{"x":3,"y":5},"facing":"east","is_eating":false},{"at":{"x":5,"y":0},"facing":"west","is_eating":false}],"crumbs":[],"picture":["-----<..",".##.#.#.","mn....C.",".##.#.#.","........","...>----","........","........"]}]}
