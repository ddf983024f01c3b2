{"id":"0668a13e09adc87e9cddd1d220d89d8b","season":"0668a13e0953f01327186264e4e2e6cf","owner":"ann","raider":"bo","revision":1,"outcome":"gave_up","points":{"to_raider":0,"to_owner":1},"map":["........",".##.#.#.","Hn....C.",".##.#.#.","........","........","........","........"],"turn_limit":40,"watched":[{"turn":0,"mouse":{"x":0,"y":2},"has_cheese":false,"cats":[{"at":{"x":3,"y":5},"facing":"east","is_eating":false},{"at":{"x":5,"y":0},"facing":"east","is_eating":false}],"crumbs":[],"picture":[".....>--",".##.#.#.","mn....C.",".##.#.#.","........","...>----","........","........"]},{"turn":1,"mouse":{"x":0,"y":2},"has_cheese":false,"cats":[{"at":{"x":3,"y":5},"facing":"east","is_eating":false},{"at":{"x":6,"y":0},"facing":"east","is_eating":false}],"crumbs":[],"picture":["......>-",".##.#.#.","mn....C.",".##.#.#.","........","...>----","........","........"]},{"turn":2,"mouse":{"x":0,"y":2},"has_cheese":false,"cats":[{"at":{"x":3,"y":5},"facing":"east","is_eating":false},{"at":{"x":7,"y":0},"facing":"east","is_eating":false}],"crumbs":[],"picture":[".......>",".##.#.#.","mn....C.",".##.#.#.","........","...>----","........","........"]},{"turn":3,"mouse":{"x":0,"y":2},"has_cheese":false,"cats":[{"at":{"x":3,"y":5},"facing":"south","is_eating":false},{"at":{"x":7,"y":1},"facing":"south","is_eating":false}],"crumbs":[],"picture":["........",".##.#.#v","mn....C|",".##.#.#|",".......|","...v...|","...|...|","...|...|"]},{"turn":4,"mouse":{"x":0,"y":2},"has_cheese":false,"cats":[{"at":{"x":3,"y":5},"facing":"north","is_eating":false},{"at":{"x":7,"y":0},"facing":"north","is_eating":false}],"crumbs":[],"picture":["...|...^",".##|#.#.","mn.|..C.",".##|#.#.","...|....","...^....","........","........"]},{"turn":5,"mouse":{"x":0,"y":2},"has_cheese":false,"cats":[{"at":{"x":3,"y":5},"facing":"east","is_eating":false},{"at":{"x":6,"y":0},"facing":"west","is_eating":false}],"crumbs":[],"picture":["------<.",".##.#.#.","mn....C.",".##.#.#.","........","...>----","........","........"]},{"turn":6,"mouse":{"x":0,"y":2},"has_cheese":false,"cats":[{"at":{"x":3,"y":5},"facing":"east","is_eating":false},{"at":{"x":5,"y":0},"facing":"west","is_eating":false}],"crumbs":[],"picture":["-----<..",".##.#.#.","mn....C.",".##.#.#.","........","...>----","........","........"]}],"plan":["wait","wait","wait","wait","wait","wait","wait","wait","wait","wait","wait","wait","wait","wait","wait","wait","wait","wait","wait","wait","wait","wait","wait","wait","wait","wait","wait","wait","wait","wait","wait","wait","wait","wait","wait","wait","wait","wait","wait","wait"],"replay":[{"turn":0,"mouse":{"x":0,"y":2},"has_cheese":false,"cats":[{"at":{"x":3,"y":5},"facing":"east","is_eating":false},{"at":{"x":5,"y":0},"facing":"east","is_eating":false}],"crumbs":[],"picture":[".....>--",".##.#.#.","mn....C.",".##.#.#.","........","...>----","........","........"]},{"turn":1,"mouse":{"x":0,"y":2},"has_cheese":false,"cats":[{"at":{"x":3,"y":5},"facing":"east","is_eating":false},{"at":{"x":6,"y":0},"facing":"east","is_eating":false}],"crumbs":[],"picture":["......>-",".##.#.#.","mn....C.",".##.#.#.","........","...>----","........","........"]},{"turn":2,"mouse":{"x":0,"y":2},"has_cheese":false,"cats":[{"at":{"x":3,"y":5},"facing":"east","is_eating":false},{"at":{"x":7,"y":0},"facing":"east","is_eating":false}],"crumbs":[],"picture":[".......>",".##.#.#.","mn....C.",".##.#.#.","........","...>----","........","........"]},{"turn":3,"mouse":{"x":0,"y":2},"has_cheese":false,"cats":[{"at":{"x":3,"y":5},"facing":"south","is_eating":false},{"at":{"x":7,"y":1},"facing":"south","is_eating":false}],"crumbs":[],"picture":["........",".##.#.#v","mn....C|",".##.#.#|",".......|","...v...|","...|...|","...|...|"]},{"turn":4,"mouse":{"x":0,"y":2},"has_cheese":false,"cats":[{"at":{"x":3,"y":5},"facing":"north","is_eating":false},{"at":{"x":7,"y":0},"facing":"north","is_eating":false}],"crumbs":[],"picture":["...|...^",".##|#.#.","mn.|..C.",".##|#.#.","...|....","...^....","........","........"]},{"turn":5,"mouse":{"x":0,"y":2},"has_cheese":false,"cats":[{"at":{"x":3,"y":5},"facing":"east","is_eating":false},{"at":{"x":6,"y":0},"facing":"west","is_eating":false}],"crumbs":[],"picture":["------<.",".##.#.#.","mn....C.",".##.#.#.","........","...>----","........","........"]},{"turn":6,"mouse":{"x":0,"y":2},"has_cheese":false,"cats":[{"at":{"x":3,"y":5},"facing":"east","is_eating":false},{"at":{"x":5,"y":0},"facing":"west","is_eating":false}],"crumbs":[],"picture":["-----<..",".##.#.#.","mn....C.",".##.#.#.","........","...>----","........","........"]},{"turn":7,"mouse":{"x":0,"y":2},"has_cheese":false,"cats":[{"at":{"x":3,"y":5},"facing":"south","is_eating":false},{"at":{"x":5,"y":0},"facing":"south","is_eating":false}],"crumbs":[],"picture":[".....v..",".##.#|#.","mn...|C.",".##.#|#.",".....|..","...v.|..","...|.|..","...|.|.."]},{"turn":8,"mouse":{"x":0,"y":2},"has_cheese":false,"cats":[{"at":{"x":3,"y":5},"facing":"north","is_eating":false},{"at":{"x":5,"y":0},"facing":"south","is_eating":false}],"crumbs":[],"picture":["...|.v..",".##|#|#.","mn.|.|C.",".##|#|#.","...|.|..","...^.|..",".....|..",".....|.."]},{"turn":9,"mouse":{"x":0,"y":2},"has_cheese":false,"cats":[{"at":{"x":3,"y":5},"facing":"east","is_eating":false},{"at":{"x":6,"y":0},"facing":"east","is_eating":false}],"crumbs":[],"picture":["......>-",".##.#.#.","mn....C.",".##.#.#.","........","...>----","........","........"]},{"turn":10,"mouse":{"x":0,"y":2},"has_cheese":false,"cats":[{"at":{"x":3,"y":5},"facing":"east","is_eating":false},{"at":{"x":7,"y":0},"facing":"east","is_eating":false}],"crumbs":[],"picture":[".......>",".##.#.#.","mn....C.",".##.#.#.","........","...>----","........","........"]},{"turn":11,"mouse":{"x":0,"y":2},"has_cheese":false,"cats":[{"at":{"x":3,"y":5},"facing":"south","is_eating":false},{"at":{"x":7,"y":1},"facing":"south","is_eating":false}],"crumbs":[],"picture":["........",".##.#.#v","mn....C|",".##.#.#|",".......|","...v...|","...|...|","...|...|"]},{"turn":12,"mouse":{"x":0,"y":2},"has_cheese":false,"cats":[{"at":{"x":3,"y":5},"facing":"north","is_eating":false},{"at":{"x":7,"y":0},"facing":"north","is_eating":false}],"crumbs":[],"picture":["...|...^",".##|#.#.","mn.|..C.",".##|#.#.","...|....","...^....","........","........"]},{"turn":13,"mouse":{"x":0,"y":2},"has_cheese":false,"cats":[{"at":{"x":3,"y":5},"facing":"east","is_eating":false},{"at":{"x":6,"y":0},"facing":"west","is_eating":false}],"crumbs":[],"picture":["------<.",".##.#.#.","mn....C.",".##.#.#.","........","...>----","........","........"]},{"turn":14,"mouse":{"x":0,"y":2},"has_cheese":false,"cats":[{"at":{"x":3,"y":5},"facing":"east","is_eating":false},{"at":{"x":5,"y":0},"facing":"west","is_eating":false}],"crumbs":[],"picture":["-----<..",".##.#.#.","mn....C.",".##.#.#.","........","...>----","........","........"]},{"turn":15,"mouse":{"x":0,"y":2},"has_cheese":false,"cats":[{"at":{"x":3,"y":5},"facing":"south","is_eating":false},{"at":{"x":5,"y":0},"facing":"south","is_eating":false}],"crumbs":[],"picture":[".....v..",".##.#|#.","mn...|C.",".##.#|#.",".....|..","...v.|..","...|.|..","...|.|.."]},{"turn":16,"mouse":{"x":0,"y":2},"has_cheese":false,"cats":[{"at":{"x":3,"y":5},"facing":"north","is_eating":false},{"at":{"x":5,"y":0},"facing":"south","is_eating":false}],"crumbs":[],"picture":["...|.v..",".##|#|#.","mn.|.|C.",".##|#|#.","...|.|..","...^.|..",".....|..",".....|.."]},{"turn":17,"mouse":{"x":0,"y":2},"has_cheese":false,"cats":[{"at":{"x":3,"y":5},"facing":"east","is_eating":false},{"at":{"x":6,"y":0},"facing":"east","is_eating":false}],"crumbs":[],"picture":["......>-",".##.#.#.","mn....C.",".##.#.#.","........","...>----","........","........"]},{"turn":18,"mouse":{"x":0,"y":2},"has_cheese":false,"cats":[{"at":{"x":3,"y":5},"facing":"east","is_eating":false},{"at":{"x":7,"y":0},"facing":"east","is_eating":false}],"crumbs":[],"picture":[".......>",".##.#.#.","mn....C.",".##.#.#.","........","...>----","........","........"]},{"turn":19,"mouse":{"x":0,"y":2},"has_cheese":false,"cats":[{"at":{"x":3,"y":5},"facing":"south","is_eating":false},{"at":{"x":7,"y":1},"facing":"south","is_eating":false}],"crumbs":[],"picture":["........",".##.#.#v","mn....C|",".##.#.#|",".......|","...v...|","...|...|","...|...|"]},{"turn":20,"mouse":{"x":0,"y":2},"has_cheese":false,"cats":[{"at":{"x":3,"y":5},"facing":"north","is_eating":false},{"at":{"x":7,"y":0},"facing":"north","is_eating":false}],"crumbs":[],"picture":["...|...^",".##|#.#.","mn.|..C.",".##|#.#.","...|....","...^....","........","........"]},{"turn":21,"mouse":{"x":0,"y":2},"has_cheese":false,"cats":[{"at":{"x":3,"y":5},"facing":"east","is_eating":false},{"at":{"x":6,"y":0},"facing":"west","is_eating":false}],"crumbs":[],"picture":["------<.",".##.#.#.","mn....C.",".##.#.#.","........","...>----","........","........"]},{"turn":22,"mouse":{"x":0,"y":2},"has_cheese":false,"cats":[{"at":{"x":3,"y":5},"facing":"east","is_eating":false},{"at":{"x":5,"y":0},"facing":"west","is_eating":false}],"crumbs":[],"picture":["-----<..",".##.#.#.","mn....C.",".##.#.#.","........","...>----","........","........"]},{"turn":23,"mouse":{"x":0,"y":2},"has_cheese":false,"cats":[{"at":{"x":3,"y":5},"facing":"south","is_eating":false},{"at":{"x":5,"y":0},"facing":"south","is_eating":false}],"crumbs":[],"picture":[".....v..",".##.#|#.","mn...|C.",".##.#|#.",".....|..","...v.|..","...|.|..","...|.|.."]},{"turn":24,"mouse":{"x":0,"y":2},"has_cheese":false,"cats":[{"at":{"x":3,"y":5},"facing":"north","is_eating":false},{"at":{"x":5,"y":0},"facing":"south","is_eating":false}],"crumbs":[],"picture":["...|.v..",".##|#|#.","mn.|.|C.",".##|#|#.","...|.|..","...^.|..",".....|..",".....|.."]},{"turn":25,"mouse":{"x":0,"y":2},"has_cheese":false,"cats":[{"at":{"x":3,"y":5},"facing":"east","is_eating":false},{"at":{"x":6,"y":0},"facing":"east","is_eating":false}],"crumbs":[],"picture":["......>-",".##.#.#.","mn....C.",".##.#.#.","........","...>----","........","........"]},{"turn":26,"mouse":{"x":0,"y":2},"has_cheese":false,"cats":[{"at":{"x":3,"y":5},"facing":"east","is_eating":false},{"at":{"x":7,"y":0},"facing":"east","is_eating":false}],"crumbs":[],"picture":[".......>",".##.#.#.","mn....C.",".##.#.#.","........","...>----","........","........"]},{"turn":27,"mouse":{"x":0,"y":2},"has_cheese":false,"cats":[{"at":{"x":3,"y":5},"facing":"south","is_eating":false},{"at":{"x":7,"y":1},"facing":"south","is_eating":false}],"crumbs":[],"picture":["........",".##.#.#v","mn....C|",".##.#.#|",".......|","...v...|","...|...|","...|...|"]},{"turn":28,"mouse":{"x":0,"y":2},"has_cheese":false,"cats":[{"at":{"x":3,"y":5},"facing":"north","is_eating":false},{"at":{"x":7,"y":0},"facing":"north","is_eating":false}],"crumbs":[],"picture":["...|...^",".##|#.#.","mn.|..C.",".##|#.#.","...|....","...^....","........","........"]},{"turn":29,"mouse":{"x":0,"y":2},"has_cheese":false,"cats":[{"at":{"x":3,"y":5},"facing":"east","is_eating":false},{"at":{"x":6,"y":0},"facing":"west","is_eating":false}],"crumbs":[],"picture":["------<.",".##.#.#.","mn....C.",".##.#.#.","........","...>----","........","........"]},{"turn":30,"mouse":{"x":0,"y":2},"has_cheese":false,"cats":[{"at":{"x":3,"y":5},"facing":"east","is_eating":false},{"at":{"x":5,"y":0},"facing":"west","is_eating":false}],"crumbs":[],"picture":["-----<..",".##.#.#.","mn....C.",".##.#.#.","........","...>----","........","........"]},{"turn":31,"mouse":{"x":0,"y":2},"has_cheese":false,"cats":[{"at":{"x":3,"y":5},"facing":"south","is_eating":false},{"at":{"x":5,"y":0},"facing":"south","is_eating":false}],"crumbs":[],"picture":[".....v..",".##.#|#.","mn...|C.",".##.#|#.",".....|..","...v.|..","...|.|..","...|.|.."]},{"turn":32,"mouse":{"x":0,"y":2},"has_cheese":false,"cats":[{"at":{"x":3,"y":5},"facing":"north","is_eating":false},{"at":{"x":5,"y":0},"facing":"south","is_eating":false}],"crumbs":[],"picture":["...|.v..",".##|#|#.","mn.|.|C.",".##|#|#.","...|.|..","...^.|..",".....|..",".....|.."]},{"turn":33,"mouse":{"x":0,"y":2},"has_cheese":false,"cats":[{"at":{"x":3,"y":5},"facing":"east","is_eating":false},{"at":{"x":6,"y":0},"facing":"east","is_eating":false}],"crumbs":[],"picture":["......>-",".##.#.#.","mn....C.",".##.#.#.","........","...>----","........","........"]},{"turn":34,"mouse":{"x":0,"y":2},"has_cheese":false,"cats":[{"at":{"x":3,"y":5},"facing":"east","is_eating":false},{"at":{"x":7,"y":0},"facing":"east","is_eating":false}],"crumbs":[],"picture":[".......>",".##.#.#.","mn....C.",".##.#.#.","........","...>----","........","........"]},{"turn":35,"mouse":{"x":0,"y":2},"has_cheese":false,"cats":[{"at":{"x":3,"y":5},"facing":"south","is_eating":false},{"at":{"x":7,"y":1},"facing":"south","is_eating":false}],"crumbs":[],"picture":["........",".##.#.#v","mn....C|",".##.#.#|",".......|","...v...|","...|...|","...|...|"]},{"turn":36,"mouse":{"x":0,"y":2},"has_cheese":false,"cats":[{"at":{"x":3,"y":5},"facing":"north","is_eating":false},{"at":{"x":7,"y":0},"facing":"north","is_eating":false}],"crumbs":[],"picture":["...|...^",".##|#.#.","mn.|..C.",".##|#.#.","...|....","...^....","........","........"]},{"turn":37,"mouse":{"x":0,"y":2},"has_cheese":false,"cats":[{"at":{"x":3,"y":5},"facing":"east","is_eating":false},{"at":{"x":6,"y":0},"facing":"west","is_eating":false}],"crumbs":[],"picture":["------<.",".##.#.#.","mn....C.",".##.#.#.","........","...>----","........","........"]},{"turn":38,"mouse":{"x":0,"y":2},"has_cheese":false,"cats":[{"at":{"x":3,"y":5},"facing":"east","is_eating":false},{"at":{"x":5,"y":0},"facing":"west","is_eating":false}],"crumbs":[],"picture":["-----<..",".##.#.#.","mn....C.",".##.#.#.","........","...>----","........","........"]},{"turn":39,"mouse":{"x":0,"y":2},"has_cheese":false,"cats":[{"at":{"x":3,"y":5},"facing":"south","is_eating":false},{"at":{"x":5,"y":0},"facing":"south","is_eating":false}],"crumbs":[],"picture":[".....v..",".##.#|#.","mn...|C.",".##.#|#.",".....|..","...v.|..","...|.|..","...|.|.."]},{"turn":40,"mouse":{"x":0,"y":2},"has_cheese":false,"cats":[{"at":{"x":3,"y":5},"facing":"north","is_eating":false},{"at":{"x":5,"y":0},"facing":"south","is_eating":false}],"crumbs":[],"picture":["...|.v..",".##|#|#.","mn.|.|C.",".##|#|#.","...|.|..","...^.|..",".....|..",".....|.."]}]}