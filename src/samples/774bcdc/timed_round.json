{"id":"3eb20a5a-93cb-4faf-8f1c-cbfd1c345c46","place":"/villages/VILLAGE/report#timed round","path":"/villages/VILLAGE/report","key":"VILLAGE[[[\"time\"],\"{\\\"kind\\\":\\\"moment\\\",\\\"isOptional\\\":false,\\\"names\\\":[],\\\"parts\\\":[],\\\"rowKey\\\":null,\\\"hasPassword\\\":false}\",[0,\"\",\"\",null,false,[]],[0,\"2027-03-01T09:10:00.000Z\",\"2027-03-01T09:10:00.000Z\",null,false,[]]]]","presets":[[["time"],"{\"kind\":\"moment\",\"isOptional\":false,\"names\":[],\"parts\":[],\"rowKey\":null,\"hasPassword\":false}",[0,"","",null,false,[]],[0,"2027-03-01T09:10:00.000Z","2027-03-01T09:10:00.000Z",null,false,[]]]],"changes":[[["time"],"{\"kind\":\"moment\",\"isOptional\":false,\"names\":[],\"parts\":[],\"rowKey\":null,\"hasPassword\":false}",[0,"2027-03-01T09:10:00.000Z","2027-03-01T09:10:00.000Z",null,false,[]],[0,"2027-03-01T06:30","2027-03-01T06:30:00.000Z",null,false,[]]],[["observations"],"{\"kind\":\"list\",\"isOptional\":false,\"names\":[],\"parts\":[{\"kind\":\"record\",\"isOptional\":false,\"names\":[\"landmark_id\",\"condition\"],\"parts\":[{\"kind\":\"text\",\"isOptional\":false,\"names\":[],\"parts\":[],\"rowKey\":null,\"hasPassword\":false},{\"kind\":\"parsed\",\"isOptional\":false,\"names\":[],\"parts\":[],\"rowKey\":null,\"hasPassword\":false}],\"rowKey\":{\"typeName\":\"./src/reports.Observation\",\"positions\":[0]},\"hasPassword\":false}],\"rowKey\":null,\"hasPassword\":false}",[0,"","",null,false,[]],[0,"","",null,false,[[0,"","",null,false,[[0,"LANDMARK","LANDMARK",null,false,[]],[0,"wet","wet",null,false,[]]]]]]],[["spots"],"{\"kind\":\"list\",\"isOptional\":false,\"names\":[],\"parts\":[{\"kind\":\"record\",\"isOptional\":false,\"names\":[\"landmark_id\",\"name\",\"directions\"],\"parts\":[{\"kind\":\"text\",\"isOptional\":false,\"names\":[],\"parts\":[],\"rowKey\":null,\"hasPassword\":false},{\"kind\":\"text\",\"isOptional\":false,\"names\":[],\"parts\":[],\"rowKey\":null,\"hasPassword\":false},{\"kind\":\"text\",\"isOptional\":false,\"names\":[],\"parts\":[],\"rowKey\":null,\"hasPassword\":false}],\"rowKey\":{\"typeName\":\"./src/reports.Spot\",\"positions\":[0]},\"hasPassword\":false}],\"rowKey\":null,\"hasPassword\":false}",[0,"","",null,false,[]],[0,"","",null,false,[[0,"","",null,false,[[0,"LANDMARK","LANDMARK",null,false,[]],[0,"Market road","Market road",null,false,[]],[0,"","",null,false,[]]]]]]],[["note"],"{\"kind\":\"text\",\"isOptional\":false,\"names\":[],\"parts\":[],\"rowKey\":null,\"hasPassword\":false}",[0,"","",null,false,[]],[0,"At dawn","At dawn",null,false,[]]],[["aside","dating"],"{\"kind\":\"parsed\",\"isOptional\":false,\"names\":[],\"parts\":[],\"rowKey\":null,\"hasPassword\":false}",[0,"not_yet","not_yet",null,false,[]],[0,"typed","typed",null,false,[]]],[["aside","time"],"{\"kind\":\"moment\",\"isOptional\":true,\"names\":[],\"parts\":[],\"rowKey\":null,\"hasPassword\":false}",[5,"","",null,false,[]],[1,"2027-03-01T09:10:00.000Z","2027-03-01T09:10:00.000Z",null,false,[]]],[["aside","height"],"{\"kind\":\"number\",\"isOptional\":true,\"names\":[],\"parts\":[],\"rowKey\":null,\"hasPassword\":false}",[5,"","",null,false,[]],[1,"8.40","8.40",null,false,[]]],[["aside","height_text"],"{\"kind\":\"text\",\"isOptional\":false,\"names\":[],\"parts\":[],\"rowKey\":null,\"hasPassword\":false}",[0,"","",null,false,[]],[0,"8.4","8.4",null,false,[]]],[["aside","day"],"{\"kind\":\"parsed\",\"isOptional\":true,\"names\":[],\"parts\":[],\"rowKey\":null,\"hasPassword\":false}",[5,"","",null,false,[]],[1,"2027-02-28","2027-02-28",null,false,[]]]],"fields":{"note":[{"label":"Note","text":"At dawn"}],"time":[{"label":"When you saw it","text":"2027-03-01T06:30"}]},"changedAt":1803892200806}
