{"target_minutes":30,"stores":[[4,{"name":"Northgate","items":[{"id":0,"item":{"name":"Office wall","kind":{"wall":6}}},{"id":1,"item":{"name":"Checkout wall","kind":{"wall":3}}},{"id":2,"item":{"name":"Rack UPS A","kind":{"battery":{"watt_hours":120,"health":100,"rated_watts":600,"outlets":4,"surge_outlets":1}}}},{"id":3,"item":{"name":"Rack UPS B","kind":{"battery":{"watt_hours":200,"health":100,"rated_watts":600,"outlets":4,"surge_outlets":1}}}},{"id":4,"item":{"name":"Till UPS","kind":{"battery":{"watt_hours":90,"health":100,"rated_watts":450,"outlets":4,"surge_outlets":1}}}},{"id":5,"item":{"name":"Rack strip","kind":{"strip":4}}},{"id":6,"item":{"name":"Store server","kind":{"device":{"watts":240,"has_two_cords":true,"role":"server"}}}},{"id":7,"item":{"name":"Network switch","kind":{"device":{"watts":45,"has_two_cords":false,"role":"network"}}}},{"id":8,"item":{"name":"Router","kind":{"device":{"watts":18,"has_two_cords":false,"role":"network"}}}},{"id":9,"item":{"name":"Fridge monitor","kind":{"device":{"watts":8,"has_two_cords":false,"role":"other"}}}},{"id":10,"item":{"name":"Camera recorder","kind":{"device":{"watts":60,"has_two_cords":false,"role":"camera"}}}},{"id":11,"item":{"name":"Main till","kind":{"device":{"watts":85,"has_two_cords":false,"role":"till"}}}},{"id":12,"item":{"name":"Receipt printer","kind":{"device":{"watts":15,"has_two_cords":false,"role":"printer"}}}},{"id":13,"item":{"name":"Card terminal","kind":{"device":{"watts":12,"has_two_cords":false,"role":"terminal"}}}},{"id":14,"item":{"name":"Label printer","kind":{"device":{"watts":280,"has_two_cords":false,"role":"printer"}}}}],"cords":[{"plug":{"item":2,"cord":"a"},"outlet":{"item":0,"number":1,"bank":"main"}},{"plug":{"item":3,"cord":"a"},"outlet":{"item":0,"number":2,"bank":"main"}},{"plug":{"item":4,"cord":"a"},"outlet":{"item":1,"number":1,"bank":"main"}},{"plug":{"item":14,"cord":"a"},"outlet":{"item":1,"number":2,"bank":"main"}},{"plug":{"item":10,"cord":"a"},"outlet":{"item":2,"number":1,"bank":"main"}},{"plug":{"item":6,"cord":"a"},"outlet":{"item":2,"number":2,"bank":"main"}},{"plug":{"item":6,"cord":"b"},"outlet":{"item":3,"number":1,"bank":"main"}},{"plug":{"item":5,"cord":"a"},"outlet":{"item":3,"number":1,"bank":"surge"}},{"plug":{"item":7,"cord":"a"},"outlet":{"item":5,"number":1,"bank":"main"}},{"plug":{"item":8,"cord":"a"},"outlet":{"item":5,"number":2,"bank":"main"}},{"plug":{"item":9,"cord":"a"},"outlet":{"item":5,"number":3,"bank":"main"}},{"plug":{"item":11,"cord":"a"},"outlet":{"item":4,"number":1,"bank":"main"}},{"plug":{"item":12,"cord":"a"},"outlet":{"item":1,"number":3,"bank":"main"}},{"plug":{"item":13,"cord":"a"},"outlet":{"item":4,"number":3,"bank":"main"}}],"checkout":[6,7,11,12],"other_services":[{"name":"Card payments","needs":[7,8,13]},{"name":"Fridge alarms","needs":[9,8]},{"name":"Security cameras","needs":[10]}]}]]}
