{"seed":1,"moves":[{"rain":[0,{"row":0,"column":0}]},{"rain":[0,{"row":0,"column":1}]},{"rain":[0,{"row":1,"column":1}]},{"rain":[0,{"row":2,"column":2}]},{"rain":[0,{"row":2,"column":1}]},{"rain":[0,{"row":1,"column":2}]},{"rain":[0,{"row":2,"column":3}]},{"rain":[0,{"row":3,"column":3}]},{"rain":[0,{"row":4,"column":4}]},{"rain":[1,{"row":4,"column":3}]},{"rain":[0,{"row":5,"column":2}]},{"rain":[0,{"row":6,"column":3}]},{"rain":[0,{"row":7,"column":2}]},{"rain":[0,{"row":8,"column":2}]},{"rain":[0,{"row":8,"column":3}]},"mountains"]}
