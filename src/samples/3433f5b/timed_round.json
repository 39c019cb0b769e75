{"id":"b0a79d9d-ff22-4264-8f1c-414c1f7c8e95","place":"/villages/VILLAGE/report#timed round","path":"/villages/VILLAGE/report","key":"VILLAGE[[[\"time\"],\"{\\\"kind\\\":\\\"moment\\\",\\\"isOptional\\\":false,\\\"names\\\":[],\\\"parts\\\":[],\\\"rowKey\\\":null,\\\"hasPassword\\\":false}\",[0,\"\",\"\",null,false,[]],[0,\"2027-03-01T09:00:00.000Z\",\"2027-03-01T09:00:00.000Z\",null,false,[]]]]","presets":[[["time"],"{\"kind\":\"moment\",\"isOptional\":false,\"names\":[],\"parts\":[],\"rowKey\":null,\"hasPassword\":false}",[0,"","",null,false,[]],[0,"2027-03-01T09:00:00.000Z","2027-03-01T09:00:00.000Z",null,false,[]]]],"changes":[[["time"],"{\"kind\":\"moment\",\"isOptional\":false,\"names\":[],\"parts\":[],\"rowKey\":null,\"hasPassword\":false}",[0,"2027-03-01T09:00:00.000Z","2027-03-01T09:00:00.000Z",null,false,[]],[0,"2027-03-01T06:30","2027-03-01T06:30:00.000Z",null,false,[]]],[["observations"],"{\"kind\":\"list\",\"isOptional\":false,\"names\":[],\"parts\":[{\"kind\":\"record\",\"isOptional\":false,\"names\":[\"landmark_id\",\"condition\"],\"parts\":[{\"kind\":\"text\",\"isOptional\":false,\"names\":[],\"parts\":[],\"rowKey\":null,\"hasPassword\":false},{\"kind\":\"parsed\",\"isOptional\":false,\"names\":[],\"parts\":[],\"rowKey\":null,\"hasPassword\":false}],\"rowKey\":{\"typeName\":\"./src/reports.Observation\",\"positions\":[0]},\"hasPassword\":false}],\"rowKey\":null,\"hasPassword\":false}",[0,"","",null,false,[]],[0,"","",null,false,[[0,"","",null,false,[[0,"LANDMARK","LANDMARK",null,false,[]],[0,"wet","wet",null,false,[]]]]]]],[["spots"],"{\"kind\":\"list\",\"isOptional\":false,\"names\":[],\"parts\":[{\"kind\":\"record\",\"isOptional\":false,\"names\":[\"landmark_id\",\"name\",\"directions\"],\"parts\":[{\"kind\":\"text\",\"isOptional\":false,\"names\":[],\"parts\":[],\"rowKey\":null,\"hasPassword\":false},{\"kind\":\"text\",\"isOptional\":false,\"names\":[],\"parts\":[],\"rowKey\":null,\"hasPassword\":false},{\"kind\":\"text\",\"isOptional\":false,\"names\":[],\"parts\":[],\"rowKey\":null,\"hasPassword\":false}],\"rowKey\":{\"typeName\":\"./src/reports.Spot\",\"positions\":[0]},\"hasPassword\":false}],\"rowKey\":null,\"hasPassword\":false}",[0,"","",null,false,[]],[0,"","",null,false,[[0,"","",null,false,[[0,"LANDMARK","LANDMARK",null,false,[]],[0,"Road","Road",null,false,[]],[0,"","",null,false,[]]]]]]]],"fields":{"time":[{"label":"When you saw it","text":"2027-03-01T06:30"}]},"changedAt":1803891600162}
