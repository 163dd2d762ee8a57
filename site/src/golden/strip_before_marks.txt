3665351255 {"trophies":[{"attempt":{"hat_height":310,"flight":{"path":{"jump":"leap","rise":1200},"elapsed":1800,"angle":360000,"fold":0,"kick":110,"has_tucked":true},"first_touch":{"part":"foot","flight":{"path":{"jump":"leap","rise":1200},"elapsed":768,"angle":256800,"fold":42,"kick":68,"has_tucked":true}},"snapshots":[{"path":{"jump":"leap","rise":1200},"elapsed":150,"angle":15000,"fold":0,"kick":0,"has_tucked":false},{"path":{"jump":"leap","rise":1200},"elapsed":300,"angle":66000,"fold":100,"kick":0,"has_tucked":true},{"path":{"jump":"leap","rise":1200},"elapsed":450,"angle":135000,"fold":110,"kick":0,"has_tucked":true},{"path":{"jump":"leap","rise":1200},"elapsed":600,"angle":204000,"fold":110,"kick":0,"has_tucked":true},{"path":{"jump":"leap","rise":1200},"elapsed":750,"angle":255000,"fold":60,"kick":50,"has_tucked":true},{"path":{"jump":"leap","rise":1200},"elapsed":900,"angle":270000,"fold":0,"kick":110,"has_tucked":true},{"path":{"jump":"leap","rise":1200},"elapsed":1050,"angle":285000,"fold":0,"kick":110,"has_tucked":true},{"path":{"jump":"leap","rise":1200},"elapsed":1200,"angle":300000,"fold":0,"kick":110,"has_tucked":true},{"path":{"jump":"leap","rise":1200},"elapsed":1350,"angle":315000,"fold":0,"kick":110,"has_tucked":true},{"path":{"jump":"leap","rise":1200},"elapsed":1500,"angle":330000,"fold":0,"kick":110,"has_tucked":true},{"path":{"jump":"leap","rise":1200},"elapsed":1650,"angle":345000,"fold":0,"kick":110,"has_tucked":true},{"path":{"jump":"leap","rise":1200},"elapsed":1800,"angle":360000,"fold":0,"kick":110,"has_tucked":true}]},"timing":"on_beat"},{"attempt":{"hat_height":340,"flight":{"path":{"jump":"leap","rise":1500},"elapsed":1800,"angle":358650,"fold":0,"kick":110,"has_tucked":true},"first_touch":{"part":"foot","flight":{"path":{"jump":"leap","rise":1500},"elapsed":715,"angle":250150,"fold":45,"kick":65,"has_tucked":true}},"snapshots":[{"path":{"jump":"leap","rise":1500},"elapsed":150,"angle":15000,"fold":0,"kick":0,"has_tucked":false},{"path":{"jump":"leap","rise":1500},"elapsed":300,"angle":69700,"fold":100,"kick":0,"has_tucked":true},{"path":{"jump":"leap","rise":1500},"elapsed":450,"angle":144250,"fold":110,"kick":0,"has_tucked":true},{"path":{"jump":"leap","rise":1500},"elapsed":600,"angle":218800,"fold":110,"kick":0,"has_tucked":true},{"path":{"jump":"leap","rise":1500},"elapsed":750,"angle":253650,"fold":10,"kick":100,"has_tucked":true},{"path":{"jump":"leap","rise":1500},"elapsed":900,"angle":268650,"fold":0,"kick":110,"has_tucked":true},{"path":{"jump":"leap","rise":1500},"elapsed":1050,"angle":283650,"fold":0,"kick":110,"has_tucked":true},{"path":{"jump":"leap","rise":1500},"elapsed":1200,"angle":298650,"fold":0,"kick":110,"has_tucked":true},{"path":{"jump":"leap","rise":1500},"elapsed":1350,"angle":313650,"fold":0,"kick":110,"has_tucked":true},{"path":{"jump":"leap","rise":1500},"elapsed":1500,"angle":328650,"fold":0,"kick":110,"has_tucked":true},{"path":{"jump":"leap","rise":1500},"elapsed":1650,"angle":343650,"fold":0,"kick":110,"has_tucked":true},{"path":{"jump":"leap","rise":1500},"elapsed":1800,"angle":358650,"fold":0,"kick":110,"has_tucked":true}]},"timing":"on_beat"},{"attempt":{"hat_height":370,"flight":{"path":{"jump":"leap","rise":1800},"elapsed":1800,"angle":358350,"fold":0,"kick":110,"has_tucked":true},"first_touch":{"part":"foot","flight":{"path":{"jump":"leap","rise":1800},"elapsed":674,"angle":245750,"fold":46,"kick":64,"has_tucked":true}},"snapshots":[{"path":{"jump":"leap","rise":1800},"elapsed":150,"angle":15000,"fold":0,"kick":0,"has_tucked":false},{"path":{"jump":"leap","rise":1800},"elapsed":300,"angle":73500,"fold":100,"kick":0,"has_tucked":true},{"path":{"jump":"leap","rise":1800},"elapsed":450,"angle":153750,"fold":110,"kick":0,"has_tucked":true},{"path":{"jump":"leap","rise":1800},"elapsed":600,"angle":234000,"fold":110,"kick":0,"has_tucked":true},{"path":{"jump":"leap","rise":1800},"elapsed":750,"angle":253350,"fold":0,"kick":110,"has_tucked":true},{"path":{"jump":"leap","rise":1800},"elapsed":900,"angle":268350,"fold":0,"kick":110,"has_tucked":true},{"path":{"jump":"leap","rise":1800},"elapsed":1050,"angle":283350,"fold":0,"kick":110,"has_tucked":true},{"path":{"jump":"leap","rise":1800},"elapsed":1200,"angle":298350,"fold":0,"kick":110,"has_tucked":true},{"path":{"jump":"leap","rise":1800},"elapsed":1350,"angle":313350,"fold":0,"kick":110,"has_tucked":true},{"path":{"jump":"leap","rise":1800},"elapsed":1500,"angle":328350,"fold":0,"kick":110,"has_tucked":true},{"path":{"jump":"leap","rise":1800},"elapsed":1650,"angle":343350,"fold":0,"kick":110,"has_tucked":true},{"path":{"jump":"leap","rise":1800},"elapsed":1800,"angle":358350,"fold":0,"kick":110,"has_tucked":true}]},"timing":"on_beat"},{"attempt":{"hat_height":400,"flight":{"path":{"jump":"leap","rise":2100},"elapsed":1800,"angle":359360,"fold":0,"kick":110,"has_tucked":true},"first_touch":{"part":"foot","flight":{"path":{"jump":"leap","rise":2100},"elapsed":646,"angle":243960,"fold":44,"kick":66,"has_tucked":true}},"snapshots":[{"path":{"jump":"leap","rise":2100},"elapsed":150,"angle":15000,"fold":0,"kick":0,"has_tucked":false},{"path":{"jump":"leap","rise":2100},"elapsed":300,"angle":77200,"fold":100,"kick":0,"has_tucked":true},{"path":{"jump":"leap","rise":2100},"elapsed":450,"angle":163000,"fold":110,"kick":0,"has_tucked":true},{"path":{"jump":"leap","rise":2100},"elapsed":600,"angle":239360,"fold":90,"kick":20,"has_tucked":true},{"path":{"jump":"leap","rise":2100},"elapsed":750,"angle":254360,"fold":0,"kick":110,"has_tucked":true},{"path":{"jump":"leap","rise":2100},"elapsed":900,"angle":269360,"fold":0,"kick":110,"has_tucked":true},{"path":{"jump":"leap","rise":2100},"elapsed":1050,"angle":284360,"fold":0,"kick":110,"has_tucked":true},{"path":{"jump":"leap","rise":2100},"elapsed":1200,"angle":299360,"fold":0,"kick":110,"has_tucked":true},{"path":{"jump":"leap","rise":2100},"elapsed":1350,"angle":314360,"fold":0,"kick":110,"has_tucked":true},{"path":{"jump":"leap","rise":2100},"elapsed":1500,"angle":329360,"fold":0,"kick":110,"has_tucked":true},{"path":{"jump":"leap","rise":2100},"elapsed":1650,"angle":344360,"fold":0,"kick":110,"has_tucked":true},{"path":{"jump":"leap","rise":2100},"elapsed":1800,"angle":359360,"fold":0,"kick":110,"has_tucked":true}]},"timing":"on_beat"},{"attempt":{"hat_height":430,"flight":{"path":{"jump":"leap","rise":2400},"elapsed":1800,"angle":358500,"fold":0,"kick":110,"has_tucked":true},"first_touch":{"part":"foot","flight":{"path":{"jump":"leap","rise":2400},"elapsed":800,"angle":258500,"fold":0,"kick":110,"has_tucked":true}},"snapshots":[{"path":{"jump":"leap","rise":2400},"elapsed":150,"angle":15000,"fold":0,"kick":0,"has_tucked":false},{"path":{"jump":"leap","rise":2400},"elapsed":300,"angle":81000,"fold":100,"kick":0,"has_tucked":true},{"path":{"jump":"leap","rise":2400},"elapsed":450,"angle":172500,"fold":110,"kick":0,"has_tucked":true},{"path":{"jump":"leap","rise":2400},"elapsed":600,"angle":238500,"fold":60,"kick":50,"has_tucked":true},{"path":{"jump":"leap","rise":2400},"elapsed":750,"angle":253500,"fold":0,"kick":110,"has_tucked":true},{"path":{"jump":"leap","rise":2400},"elapsed":900,"angle":268500,"fold":0,"kick":110,"has_tucked":true},{"path":{"jump":"leap","rise":2400},"elapsed":1050,"angle":283500,"fold":0,"kick":110,"has_tucked":true},{"path":{"jump":"leap","rise":2400},"elapsed":1200,"angle":298500,"fold":0,"kick":110,"has_tucked":true},{"path":{"jump":"leap","rise":2400},"elapsed":1350,"angle":313500,"fold":0,"kick":110,"has_tucked":true},{"path":{"jump":"leap","rise":2400},"elapsed":1500,"angle":328500,"fold":0,"kick":110,"has_tucked":true},{"path":{"jump":"leap","rise":2400},"elapsed":1650,"angle":343500,"fold":0,"kick":110,"has_tucked":true},{"path":{"jump":"leap","rise":2400},"elapsed":1800,"angle":358500,"fold":0,"kick":110,"has_tucked":true}]},"timing":"on_beat"},{"attempt":{"hat_height":460,"flight":{"path":{"jump":"leap","rise":2700},"elapsed":1800,"angle":360510,"fold":0,"kick":110,"has_tucked":true},"first_touch":{"part":"foot","flight":{"path":{"jump":"leap","rise":2700},"elapsed":784,"angle":258910,"fold":0,"kick":110,"has_tucked":true}},"snapshots":[{"path":{"jump":"leap","rise":2700},"elapsed":150,"angle":15000,"fold":0,"kick":0,"has_tucked":false},{"path":{"jump":"leap","rise":2700},"elapsed":300,"angle":84700,"fold":100,"kick":0,"has_tucked":true},{"path":{"jump":"leap","rise":2700},"elapsed":450,"angle":181750,"fold":110,"kick":0,"has_tucked":true},{"path":{"jump":"leap","rise":2700},"elapsed":600,"angle":240510,"fold":40,"kick":70,"has_tucked":true},{"path":{"jump":"leap","rise":2700},"elapsed":750,"angle":255510,"fold":0,"kick":110,"has_tucked":true},{"path":{"jump":"leap","rise":2700},"elapsed":900,"angle":270510,"fold":0,"kick":110,"has_tucked":true},{"path":{"jump":"leap","rise":2700},"elapsed":1050,"angle":285510,"fold":0,"kick":110,"has_tucked":true},{"path":{"jump":"leap","rise":2700},"elapsed":1200,"angle":300510,"fold":0,"kick":110,"has_tucked":true},{"path":{"jump":"leap","rise":2700},"elapsed":1350,"angle":315510,"fold":0,"kick":110,"has_tucked":true},{"path":{"jump":"leap","rise":2700},"elapsed":1500,"angle":330510,"fold":0,"kick":110,"has_tucked":true},{"path":{"jump":"leap","rise":2700},"elapsed":1650,"angle":345510,"fold":0,"kick":110,"has_tucked":true},{"path":{"jump":"leap","rise":2700},"elapsed":1800,"angle":360510,"fold":0,"kick":110,"has_tucked":true}]},"timing":"on_beat"},{"attempt":{"hat_height":490,"flight":{"path":{"jump":"leap","rise":3000},"elapsed":1800,"angle":361350,"fold":0,"kick":110,"has_tucked":true},"first_touch":{"part":"foot","flight":{"path":{"jump":"leap","rise":3000},"elapsed":779,"angle":259250,"fold":0,"kick":110,"has_tucked":true}},"snapshots":[{"path":{"jump":"leap","rise":3000},"elapsed":150,"angle":15000,"fold":0,"kick":0,"has_tucked":false},{"path":{"jump":"leap","rise":3000},"elapsed":300,"angle":88500,"fold":100,"kick":0,"has_tucked":true},{"path":{"jump":"leap","rise":3000},"elapsed":450,"angle":191250,"fold":110,"kick":0,"has_tucked":true},{"path":{"jump":"leap","rise":3000},"elapsed":600,"angle":241350,"fold":20,"kick":90,"has_tucked":true},{"path":{"jump":"leap","rise":3000},"elapsed":750,"angle":256350,"fold":0,"kick":110,"has_tucked":true},{"path":{"jump":"leap","rise":3000},"elapsed":900,"angle":271350,"fold":0,"kick":110,"has_tucked":true},{"path":{"jump":"leap","rise":3000},"elapsed":1050,"angle":286350,"fold":0,"kick":110,"has_tucked":true},{"path":{"jump":"leap","rise":3000},"elapsed":1200,"angle":301350,"fold":0,"kick":110,"has_tucked":true},{"path":{"jump":"leap","rise":3000},"elapsed":1350,"angle":316350,"fold":0,"kick":110,"has_tucked":true},{"path":{"jump":"leap","rise":3000},"elapsed":1500,"angle":331350,"fold":0,"kick":110,"has_tucked":true},{"path":{"jump":"leap","rise":3000},"elapsed":1650,"angle":346350,"fold":0,"kick":110,"has_tucked":true},{"path":{"jump":"leap","rise":3000},"elapsed":1800,"angle":361350,"fold":0,"kick":110,"has_tucked":true}]},"timing":"on_beat"}]}