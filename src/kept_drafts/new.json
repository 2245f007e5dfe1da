{"id":"DRAFT_ID","place":"/new#new puzzle","path":"/new","key":"1[[[\"picture\"],\"{\\\"kind\\\":\\\"parsed\\\",\\\"isOptional\\\":false,\\\"names\\\":[],\\\"parts\\\":[],\\\"rowKey\\\":null,\\\"hasPassword\\\":false}\",[0,\"\",\"\",null,false,[]],[0,\".......... .......... .......... .......... .......... .......... .......... .......... .......... ..........\",\".......... .......... .......... .......... .......... .......... .......... .......... .......... ..........\",null,false,[]]]]","presets":[[["picture"],"{\"kind\":\"parsed\",\"isOptional\":false,\"names\":[],\"parts\":[],\"rowKey\":null,\"hasPassword\":false}",[0,"","",null,false,[]],[0,".......... .......... .......... .......... .......... .......... .......... .......... .......... ..........",".......... .......... .......... .......... .......... .......... .......... .......... .......... ..........",null,false,[]]]],"changes":[[["title"],"{\"kind\":\"text\",\"isOptional\":false,\"names\":[],\"parts\":[],\"rowKey\":null,\"hasPassword\":false}",[0,"","",null,false,[]],[0,"Dot","Dot",null,false,[]]],[["picture"],"{\"kind\":\"parsed\",\"isOptional\":false,\"names\":[],\"parts\":[],\"rowKey\":null,\"hasPassword\":false}",[0,".......... .......... .......... .......... .......... .......... .......... .......... .......... ..........",".......... .......... .......... .......... .......... .......... .......... .......... .......... ..........",null,false,[]],[0,".#........ .......... .......... .......... .......... .......... .......... .......... .......... ..........",".#........ .......... .......... .......... .......... .......... .......... .......... .......... ..........",null,false,[]]]],"fields":{"picture":[{"label":"Drawing","text":".#........\n..........\n..........\n..........\n..........\n..........\n..........\n..........\n..........\n.........."}],"title":[{"label":"Title","text":"Dot"}]},"changedAt":1799436126331}
