{"id":"DRAFT_ID","place":"/puzzles/PUZZLE_ID/edit#puzzle PUZZLE_ID","path":"/puzzles/PUZZLE_ID/edit","key":"PUZZLE_ID[]","presets":[],"changes":[[["title"],"{\"kind\":\"text\",\"isOptional\":false,\"names\":[],\"parts\":[],\"rowKey\":null,\"hasPassword\":false}",[0,"Stair","Stair",null,false,[]],[0,"Steps","Steps",null,false,[]]],[["picture"],"{\"kind\":\"parsed\",\"isOptional\":false,\"names\":[],\"parts\":[],\"rowKey\":null,\"hasPassword\":false}",[0,"#.. ##. ###","#.. ##. ###",null,false,[]],[0,".## ..# ...",".## ..# ...",null,false,[]]]],"fields":{"picture":[{"label":"Drawing","text":".##\n..#\n..."}],"title":[{"label":"Title","text":"Steps"}]},"changedAt":1799436130853}
