{"seed":6,"moves":[{"rain":[4,{"row":0,"column":0}]},{"rain":[0,{"row":1,"column":0}]},{"rain":[0,{"row":2,"column":0}]},{"rain":[0,{"row":3,"column":0}]},{"rain":[0,{"row":4,"column":0}]},{"rain":[0,{"row":5,"column":0}]},{"rain":[0,{"row":6,"column":0}]},{"rain":[0,{"row":7,"column":0}]},{"rain":[0,{"row":8,"column":0}]},"mountains","next_year",{"rain":[0,{"row":0,"column":0}]},{"rain":[0,{"row":1,"column":0}]},{"rain":[0,{"row":2,"column":0}]},{"rain":[0,{"row":3,"column":0}]},{"rain":[0,{"row":3,"column":1}]},{"rain":[0,{"row":4,"column":2}]},{"rain":[0,{"row":5,"column":1}]},{"rain":[0,{"row":6,"column":1}]},{"rain":[0,{"row":7,"column":0}]},{"rain":[0,{"row":6,"column":2}]},{"rain":[0,{"row":7,"column":2}]},{"rain":[0,{"row":8,"column":2}]},"mountains","next_year",{"rain":[3,{"row":0,"column":0}]},{"rain":[0,{"row":1,"column":0}]},{"rain":[0,{"row":0,"column":1}]},{"rain":[0,{"row":0,"column":2}]},{"rain":[0,{"row":1,"column":2}]},{"rain":[0,{"row":2,"column":2}]},{"rain":[0,{"row":3,"column":1}]},{"rain":[0,{"row":4,"column":1}]},{"rain":[0,{"row":3,"column":2}]},{"rain":[0,{"row":4,"column":3}]},{"rain":[0,{"row":3,"column":3}]},{"rain":[0,{"row":4,"column":4}]},{"rain":[0,{"row":5,"column":4}]},{"rain":[0,{"row":6,"column":4}]},{"rain":[0,{"row":7,"column":4}]},{"rain":[0,{"row":8,"column":4}]},"next_year",{"rain":[0,{"row":0,"column":0}]},{"rain":[0,{"row":0,"column":1}]},{"rain":[0,{"row":0,"column":4}]},{"rain":[0,{"row":1,"column":3}]},{"rain":[0,{"row":2,"column":3}]},{"rain":[0,{"row":3,"column":2}]},{"rain":[0,{"row":4,"column":2}]},{"rain":[1,{"row":4,"column":3}]},{"rain":[0,{"row":5,"column":2}]},{"rain":[0,{"row":5,"column":1}]},{"rain":[2,{"row":5,"column":3}]},{"rain":[0,{"row":6,"column":4}]},{"rain":[0,{"row":5,"column":0}]},{"rain":[0,{"row":4,"column":1}]},{"rain":[0,{"row":4,"column":0}]},{"rain":[0,{"row":3,"column":1}]},"next_year",{"rain":[0,{"row":0,"column":0}]},{"rain":[0,{"row":1,"column":0}]},{"rain":[0,{"row":2,"column":0}]},{"rain":[0,{"row":2,"column":1}]},{"rain":[0,{"row":3,"column":0}]},{"rain":[0,{"row":4,"column":1}]},{"rain":[0,{"row":5,"column":0}]},{"rain":[0,{"row":6,"column":0}]},{"rain":[0,{"row":7,"column":0}]},{"rain":[1,{"row":6,"column":1}]},{"rain":[1,{"row":7,"column":1}]},{"rain":[0,{"row":8,"column":1}]},"mountains"]}
