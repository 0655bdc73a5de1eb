{"field":7,"moves":[
{"survey":{"instrument":"probe","center":{"column":1,"row":1}}},
{"dig":[{"square":{"column":0,"row":0},"layer":"ruin"},"shovel"]},
{"dig":[{"square":{"column":0,"row":0},"layer":"villa"},"trowel"]},
{"publish":"harvest"},
{"survey":{"instrument":"probe","center":{"column":4,"row":1}}},
{"dig":[{"square":{"column":4,"row":0},"layer":"ruin"},"shovel"]},
{"dig":[{"square":{"column":4,"row":0},"layer":"villa"},"trowel"]},
{"publish":"mosaic"},
{"dig":[{"square":{"column":5,"row":0},"layer":"ruin"},"shovel"]},
{"dig":[{"square":{"column":3,"row":1},"layer":"ruin"},"shovel"]},
"extend_season",
{"dig":[{"square":{"column":5,"row":0},"layer":"villa"},"trowel"]},
{"publish":"shrine"},
"extend_season",
{"dig":[{"square":{"column":3,"row":1},"layer":"villa"},"trowel"]},
"end_season",
{"dig":[{"square":{"column":3,"row":1},"layer":"farm"},"shovel"]},
{"dig":[{"square":{"column":5,"row":1},"layer":"ruin"},"shovel"]},
{"dig":[{"square":{"column":5,"row":1},"layer":"villa"},"trowel"]},
{"dig":[{"square":{"column":5,"row":1},"layer":"farm"},"shovel"]},
{"publish":"roundhouse"},
{"dig":[{"square":{"column":3,"row":2},"layer":"ruin"},"shovel"]},
{"dig":[{"square":{"column":3,"row":2},"layer":"villa"},"trowel"]},
{"publish":"bread"},
{"dig":[{"square":{"column":4,"row":2},"layer":"ruin"},"shovel"]},
{"survey":{"instrument":"probe","center":{"column":7,"row":1}}},
"extend_season",
{"dig":[{"square":{"column":6,"row":0},"layer":"ruin"},"shovel"]},
{"dig":[{"square":{"column":7,"row":1},"layer":"ruin"},"shovel"]},
{"publish":"dog"},
"end_season",
{"dig":[{"square":{"column":6,"row":0},"layer":"villa"},"trowel"]},
{"publish":"treasure"},
{"dig":[{"square":{"column":7,"row":1},"layer":"villa"},"trowel"]},
{"publish":"baths"},
{"dig":[{"square":{"column":4,"row":2},"layer":"villa"},"trowel"]},
{"publish":"fountain"},
{"survey":{"instrument":"probe","center":{"column":1,"row":4}}},
{"dig":[{"square":{"column":0,"row":3},"layer":"ruin"},"shovel"]},
{"dig":[{"square":{"column":0,"row":3},"layer":"villa"},"trowel"]},
"extend_season",
{"dig":[{"square":{"column":2,"row":4},"layer":"ruin"},"shovel"]},
{"publish":"goddess"},
{"dig":[{"square":{"column":0,"row":5},"layer":"ruin"},"shovel"]},
"extend_season",
{"dig":[{"square":{"column":2,"row":4},"layer":"villa"},"trowel"]},
{"publish":"water"},
"end_season",
{"dig":[{"square":{"column":0,"row":5},"layer":"villa"},"trowel"]},
{"publish":"smith"},
{"survey":{"instrument":"probe","center":{"column":4,"row":4}}},
{"dig":[{"square":{"column":4,"row":5},"layer":"ruin"},"shovel"]},
{"dig":[{"square":{"column":4,"row":5},"layer":"villa"},"trowel"]},
{"publish":"burial"},
{"survey":{"instrument":"probe","center":{"column":7,"row":4}}},
{"dig":[{"square":{"column":7,"row":5},"layer":"ruin"},"shovel"]},
{"dig":[{"square":{"column":7,"row":5},"layer":"villa"},"trowel"]},
"extend_season",
{"survey":{"instrument":"auger","center":{"column":1,"row":1}}},
{"dig":[{"square":{"column":0,"row":2},"layer":"ruin"},"shovel"]},
"end_season",
{"dig":[{"square":{"column":0,"row":0},"layer":"farm"},"sample"]},
{"examine":{"spot":{"square":{"column":0,"row":0},"layer":"farm"},"trace":"pollen"}},
{"examine":{"spot":{"square":{"column":0,"row":0},"layer":"farm"},"trace":"carbon"}},
{"dig":[{"square":{"column":1,"row":0},"layer":"ruin"},"sample"]},
{"examine":{"spot":{"square":{"column":1,"row":0},"layer":"ruin"},"trace":"pollen"}},
{"examine":{"spot":{"square":{"column":1,"row":0},"layer":"ruin"},"trace":"carbon"}},
{"publish":"fire"},
{"dig":[{"square":{"column":1,"row":0},"layer":"villa"},"sample"]},
{"examine":{"spot":{"square":{"column":1,"row":0},"layer":"villa"},"trace":"pollen"}},
{"examine":{"spot":{"square":{"column":1,"row":0},"layer":"villa"},"trace":"carbon"}},
{"dig":[{"square":{"column":0,"row":2},"layer":"villa"},"sample"]},
{"examine":{"spot":{"square":{"column":0,"row":2},"layer":"villa"},"trace":"pollen"}},
{"examine":{"spot":{"square":{"column":0,"row":2},"layer":"villa"},"trace":"carbon"}},
{"dig":[{"square":{"column":0,"row":2},"layer":"farm"},"sample"]},
{"examine":{"spot":{"square":{"column":0,"row":2},"layer":"farm"},"trace":"pollen"}},
{"examine":{"spot":{"square":{"column":0,"row":2},"layer":"farm"},"trace":"carbon"}},
"end_season",
{"examine":{"spot":{"square":{"column":0,"row":0},"layer":"farm"},"trace":"seeds"}},
{"publish":"beer"},
{"examine":{"spot":{"square":{"column":1,"row":0},"layer":"ruin"},"trace":"seeds"}},
{"examine":{"spot":{"square":{"column":1,"row":0},"layer":"villa"},"trace":"seeds"}},
{"publish":"army"},
{"examine":{"spot":{"square":{"column":0,"row":2},"layer":"villa"},"trace":"seeds"}},
{"examine":{"spot":{"square":{"column":0,"row":2},"layer":"farm"},"trace":"seeds"}},
{"survey":{"instrument":"auger","center":{"column":4,"row":1}}},
{"dig":[{"square":{"column":3,"row":0},"layer":"ruin"},"sample"]},
{"examine":{"spot":{"square":{"column":3,"row":0},"layer":"ruin"},"trace":"pollen"}},
{"examine":{"spot":{"square":{"column":3,"row":0},"layer":"ruin"},"trace":"carbon"}},
{"examine":{"spot":{"square":{"column":3,"row":0},"layer":"ruin"},"trace":"seeds"}},
{"dig":[{"square":{"column":3,"row":0},"layer":"villa"},"sample"]},
{"publish":"feasts"},
{"examine":{"spot":{"square":{"column":3,"row":0},"layer":"villa"},"trace":"pollen"}},
{"examine":{"spot":{"square":{"column":3,"row":0},"layer":"villa"},"trace":"carbon"}},
{"examine":{"spot":{"square":{"column":3,"row":0},"layer":"villa"},"trace":"seeds"}},
{"dig":[{"square":{"column":5,"row":0},"layer":"farm"},"sample"]},
{"examine":{"spot":{"square":{"column":5,"row":0},"layer":"farm"},"trace":"pollen"}},
{"examine":{"spot":{"square":{"column":5,"row":0},"layer":"farm"},"trace":"carbon"}},
{"publish":"holy_ground"},
{"examine":{"spot":{"square":{"column":5,"row":0},"layer":"farm"},"trace":"seeds"}},
{"dig":[{"square":{"column":4,"row":1},"layer":"ruin"},"sample"]},
{"examine":{"spot":{"square":{"column":4,"row":1},"layer":"ruin"},"trace":"pollen"}},
{"publish":"forest"},
{"examine":{"spot":{"square":{"column":4,"row":1},"layer":"ruin"},"trace":"carbon"}},
{"examine":{"spot":{"square":{"column":4,"row":1},"layer":"ruin"},"trace":"seeds"}},
{"dig":[{"square":{"column":5,"row":2},"layer":"ruin"},"shovel"]},
"extend_season",
{"dig":[{"square":{"column":4,"row":1},"layer":"villa"},"sample"]},
{"examine":{"spot":{"square":{"column":4,"row":1},"layer":"villa"},"trace":"pollen"}},
{"publish":"roses"},
{"examine":{"spot":{"square":{"column":4,"row":1},"layer":"villa"},"trace":"carbon"}},
{"examine":{"spot":{"square":{"column":4,"row":1},"layer":"villa"},"trace":"seeds"}},
"extend_season",
{"dig":[{"square":{"column":4,"row":1},"layer":"farm"},"sample"]},
{"examine":{"spot":{"square":{"column":4,"row":1},"layer":"farm"},"trace":"pollen"}},
{"examine":{"spot":{"square":{"column":4,"row":1},"layer":"farm"},"trace":"carbon"}},
{"publish":"old_farm"},
{"examine":{"spot":{"square":{"column":4,"row":1},"layer":"farm"},"trace":"seeds"}},
"end_season",
{"examine":{"spot":{"square":{"column":0,"row":0},"layer":"farm"},"trace":"soil"}},
{"examine":{"spot":{"square":{"column":1,"row":0},"layer":"ruin"},"trace":"soil"}},
{"examine":{"spot":{"square":{"column":1,"row":0},"layer":"villa"},"trace":"soil"}},
{"examine":{"spot":{"square":{"column":0,"row":2},"layer":"villa"},"trace":"soil"}},
{"publish":"oxen"},
{"examine":{"spot":{"square":{"column":0,"row":2},"layer":"farm"},"trace":"soil"}},
{"examine":{"spot":{"square":{"column":3,"row":0},"layer":"ruin"},"trace":"soil"}},
{"examine":{"spot":{"square":{"column":3,"row":0},"layer":"villa"},"trace":"soil"}},
{"examine":{"spot":{"square":{"column":5,"row":0},"layer":"farm"},"trace":"soil"}},
{"examine":{"spot":{"square":{"column":4,"row":1},"layer":"ruin"},"trace":"soil"}},
{"examine":{"spot":{"square":{"column":4,"row":1},"layer":"villa"},"trace":"soil"}},
{"examine":{"spot":{"square":{"column":4,"row":1},"layer":"farm"},"trace":"soil"}},
{"survey":{"instrument":"auger","center":{"column":7,"row":1}}},
{"dig":[{"square":{"column":7,"row":0},"layer":"ruin"},"shovel"]},
{"dig":[{"square":{"column":7,"row":0},"layer":"villa"},"sample"]},
{"publish":"owner"},
{"examine":{"spot":{"square":{"column":7,"row":0},"layer":"villa"},"trace":"pollen"}},
{"examine":{"spot":{"square":{"column":7,"row":0},"layer":"villa"},"trace":"carbon"}},
{"examine":{"spot":{"square":{"column":7,"row":0},"layer":"villa"},"trace":"seeds"}},
{"examine":{"spot":{"square":{"column":7,"row":0},"layer":"villa"},"trace":"soil"}},
{"publish":"painter"},
{"dig":[{"square":{"column":7,"row":2},"layer":"ruin"},"shovel"]},
{"dig":[{"square":{"column":7,"row":2},"layer":"villa"},"sample"]},
{"publish":"cheat"},
{"examine":{"spot":{"square":{"column":7,"row":2},"layer":"villa"},"trace":"pollen"}},
{"examine":{"spot":{"square":{"column":7,"row":2},"layer":"villa"},"trace":"carbon"}},
{"examine":{"spot":{"square":{"column":7,"row":2},"layer":"villa"},"trace":"seeds"}},
{"examine":{"spot":{"square":{"column":7,"row":2},"layer":"villa"},"trace":"soil"}},
{"survey":{"instrument":"auger","center":{"column":1,"row":4}}},
{"survey":{"instrument":"auger","center":{"column":4,"row":4}}},
{"survey":{"instrument":"auger","center":{"column":7,"row":4}}},
"extend_season",
{"dig":[{"square":{"column":6,"row":4},"layer":"ruin"},"shovel"]},
{"dig":[{"square":{"column":7,"row":4},"layer":"ruin"},"shovel"]},
"extend_season",
{"dig":[{"square":{"column":6,"row":4},"layer":"villa"},"sample"]},
{"examine":{"spot":{"square":{"column":6,"row":4},"layer":"villa"},"trace":"pollen"}},
{"publish":"vines"},
{"examine":{"spot":{"square":{"column":6,"row":4},"layer":"villa"},"trace":"carbon"}},
{"examine":{"spot":{"square":{"column":6,"row":4},"layer":"villa"},"trace":"seeds"}},
{"publish":"wine"},
{"examine":{"spot":{"square":{"column":6,"row":4},"layer":"villa"},"trace":"soil"}},
"extend_season",
{"dig":[{"square":{"column":6,"row":4},"layer":"farm"},"sample"]},
{"examine":{"spot":{"square":{"column":6,"row":4},"layer":"farm"},"trace":"pollen"}},
{"publish":"wildwood"},
{"examine":{"spot":{"square":{"column":6,"row":4},"layer":"farm"},"trace":"carbon"}},
{"examine":{"spot":{"square":{"column":6,"row":4},"layer":"farm"},"trace":"seeds"}},
{"examine":{"spot":{"square":{"column":6,"row":4},"layer":"farm"},"trace":"soil"}},
"end_season",
{"survey":{"instrument":"magnetometer","center":{"column":1,"row":1}}},
{"survey":{"instrument":"magnetometer","center":{"column":4,"row":1}}},
{"survey":{"instrument":"magnetometer","center":{"column":7,"row":1}}},
{"dig":[{"square":{"column":7,"row":0},"layer":"farm"},"trowel"]},
{"publish":"chieftain"},
{"survey":{"instrument":"magnetometer","center":{"column":1,"row":4}}},
{"survey":{"instrument":"magnetometer","center":{"column":4,"row":4}}},
{"survey":{"instrument":"magnetometer","center":{"column":7,"row":4}}},
"end_season",
"end_season",
"end_season"
]}
