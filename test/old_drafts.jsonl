{"id":"2977bd5a-1ea7-41ac-8fe6-e858e63b4de2","place":"/decisions/new#decision","path":"/decisions/new","key":"1[]","presets":[],"changes":[[["title"],"{\"kind\":\"text\",\"isOptional\":false,\"names\":[],\"parts\":[],\"rowKey\":null,\"hasPassword\":false}",[0,"","",null,false,[]],[0,"Reserve nearby","Reserve nearby",null,false,[]]],[["grounds"],"{\"kind\":\"list\",\"isOptional\":false,\"names\":[],\"parts\":[{\"kind\":\"record\",\"isOptional\":false,\"names\":[\"kind\",\"number\"],\"parts\":[{\"kind\":\"parsed\",\"isOptional\":false,\"names\":[],\"parts\":[],\"rowKey\":null,\"hasPassword\":false},{\"kind\":\"number\",\"isOptional\":false,\"names\":[],\"parts\":[],\"rowKey\":null,\"hasPassword\":false}],\"rowKey\":null,\"hasPassword\":false}],\"rowKey\":null,\"hasPassword\":false}",[0,"","",null,false,[]],[0,"","",null,false,[[0,"","",null,false,[[0,"decision","decision",null,false,[]],[0,"4","4",null,false,[]]]]]]],[["known","begun"],"{\"kind\":\"number\",\"isOptional\":true,\"names\":[],\"parts\":[],\"rowKey\":null,\"hasPassword\":false}",[5,"","",null,false,[]],[1,"6","6",null,false,[]]]],"fields":{"title":[{"label":"The decision","text":"Reserve nearby"}],"grounds":[{"label":"","text":"A3\nOrders come slowly\nHolds\nA2\nThe courier comes at five\nHolds\nA1\nWe have one warehouse\nHolds\nD4\nShip one parcel\nStands\nD3\nReorder once a week\nStands\nD2\nReserve stock at checkout\nStands\nD1\nKeep a count for each warehouse\nStands\n\n1 ticked.\n\nD4\nShip one parcel\nStands"}]},"changedAt":1803891600477}
{"id":"a08f1f40-f6f5-413d-8c5f-ea5841991f38","place":"/decisions/2/restate#restatement","path":"/decisions/2/restate","key":"2[]","presets":[],"changes":[[["title"],"{\"kind\":\"text\",\"isOptional\":false,\"names\":[],\"parts\":[],\"rowKey\":null,\"hasPassword\":false}",[0,"Reserve stock at checkout","Reserve stock at checkout",null,false,[]],[0,"Reserve nearby","Reserve nearby",null,false,[]]],[["grounds"],"{\"kind\":\"list\",\"isOptional\":false,\"names\":[],\"parts\":[{\"kind\":\"record\",\"isOptional\":false,\"names\":[\"kind\",\"number\"],\"parts\":[{\"kind\":\"parsed\",\"isOptional\":false,\"names\":[],\"parts\":[],\"rowKey\":null,\"hasPassword\":false},{\"kind\":\"number\",\"isOptional\":false,\"names\":[],\"parts\":[],\"rowKey\":null,\"hasPassword\":false}],\"rowKey\":null,\"hasPassword\":false}],\"rowKey\":null,\"hasPassword\":false}",[0,"","",null,false,[[0,"","",null,false,[[0,"decision","decision",null,false,[]],[0,"1","1",null,false,[]]]]]],[0,"","",null,false,[[0,"","",null,false,[[0,"decision","decision",null,false,[]],[0,"1","1",null,false,[]]]],[0,"","",null,false,[[0,"decision","decision",null,false,[]],[0,"4","4",null,false,[]]]]]]],[["known","begun"],"{\"kind\":\"number\",\"isOptional\":true,\"names\":[],\"parts\":[],\"rowKey\":null,\"hasPassword\":false}",[5,"","",null,false,[]],[1,"6","6",null,false,[]]]],"fields":{"title":[{"label":"The decision","text":"Reserve nearby"}],"grounds":[{"label":"","text":"A3\nOrders come slowly\nHolds\nA2\nThe courier comes at five\nHolds\nA1\nWe have one warehouse\nHolds\nD4\nShip one parcel\nStands\nD3\nReorder once a week\nStands\nD1\nKeep a count for each warehouse\nStands\n\n2 ticked.\n\nD1\nKeep a count for each warehouse\nStands\nD4\nShip one parcel\nStands"}]},"changedAt":1803891603531}
