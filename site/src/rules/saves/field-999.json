{"field":999,"moves":[
{"dig":[{"square":{"column":1,"row":1},"layer":"ruin"},"shovel"]},
{"dig":[{"square":{"column":1,"row":1},"layer":"villa"},"trowel"]},
{"publish":"treasure"},
{"dig":[{"square":{"column":4,"row":0},"layer":"ruin"},"shovel"]},
{"dig":[{"square":{"column":4,"row":0},"layer":"villa"},"trowel"]},
{"publish":"mosaic"},
{"dig":[{"square":{"column":1,"row":0},"layer":"ruin"},"trowel"]},
{"dig":[{"square":{"column":1,"row":0},"layer":"villa"},"shovel"]},
{"publish":"baths"},
{"dig":[{"square":{"column":3,"row":0},"layer":"ruin"},"shovel"]},
"end_season",
{"dig":[{"square":{"column":3,"row":0},"layer":"villa"},"sample"]},
{"publish":"shrine"},
{"dig":[{"square":{"column":3,"row":2},"layer":"ruin"},"shovel"]},
{"dig":[{"square":{"column":3,"row":2},"layer":"villa"},"shovel"]},
{"publish":"fountain"},
{"dig":[{"square":{"column":3,"row":2},"layer":"farm"},"shovel"]},
{"publish":"roundhouse"},
{"dig":[{"square":{"column":7,"row":2},"layer":"ruin"},"shovel"]},
{"dig":[{"square":{"column":7,"row":2},"layer":"villa"},"shovel"]},
{"publish":"harvest"},
{"dig":[{"square":{"column":8,"row":4},"layer":"ruin"},"trowel"]},
{"publish":"stripped"},
{"dig":[{"square":{"column":5,"row":1},"layer":"ruin"},"shovel"]},
"end_season",
{"dig":[{"square":{"column":8,"row":4},"layer":"villa"},"sample"]},
{"publish":"smith"},
{"dig":[{"square":{"column":5,"row":1},"layer":"villa"},"trowel"]},
{"publish":"bread"},
{"publish":"feasts"},
{"dig":[{"square":{"column":8,"row":0},"layer":"ruin"},"shovel"]},
{"publish":"goddess"},
{"dig":[{"square":{"column":8,"row":0},"layer":"villa"},"sample"]},
{"publish":"water"},
{"dig":[{"square":{"column":1,"row":2},"layer":"ruin"},"trowel"]},
{"publish":"last_coins"},
{"dig":[{"square":{"column":2,"row":0},"layer":"ruin"},"shovel"]},
{"publish":"dog"},
{"examine":{"spot":{"square":{"column":3,"row":0},"layer":"villa"},"trace":"pollen"}},
{"publish":"garlands"},
{"examine":{"spot":{"square":{"column":8,"row":4},"layer":"villa"},"trace":"pollen"}},
{"examine":{"spot":{"square":{"column":8,"row":0},"layer":"villa"},"trace":"pollen"}},
"end_season",
{"dig":[{"square":{"column":1,"row":1},"layer":"farm"},"trowel"]},
{"dig":[{"square":{"column":5,"row":1},"layer":"farm"},"shovel"]},
{"publish":"chieftain"},
{"dig":[{"square":{"column":2,"row":1},"layer":"ruin"},"shovel"]},
{"dig":[{"square":{"column":2,"row":1},"layer":"villa"},"sample"]},
{"dig":[{"square":{"column":3,"row":1},"layer":"ruin"},"sample"]},
{"dig":[{"square":{"column":1,"row":4},"layer":"ruin"},"shovel"]},
{"dig":[{"square":{"column":2,"row":4},"layer":"ruin"},"shovel"]},
{"examine":{"spot":{"square":{"column":3,"row":0},"layer":"villa"},"trace":"carbon"}},
{"examine":{"spot":{"square":{"column":8,"row":4},"layer":"villa"},"trace":"carbon"}},
{"examine":{"spot":{"square":{"column":8,"row":0},"layer":"villa"},"trace":"carbon"}},
{"examine":{"spot":{"square":{"column":2,"row":1},"layer":"villa"},"trace":"pollen"}},
{"publish":"roses"},
{"examine":{"spot":{"square":{"column":2,"row":1},"layer":"villa"},"trace":"carbon"}},
{"examine":{"spot":{"square":{"column":3,"row":1},"layer":"ruin"},"trace":"pollen"}},
{"publish":"forest"},
{"examine":{"spot":{"square":{"column":3,"row":1},"layer":"ruin"},"trace":"carbon"}},
"end_season",
{"dig":[{"square":{"column":1,"row":4},"layer":"villa"},"trowel"]},
{"dig":[{"square":{"column":2,"row":4},"layer":"villa"},"sample"]},
{"dig":[{"square":{"column":3,"row":0},"layer":"farm"},"sample"]},
{"dig":[{"square":{"column":5,"row":0},"layer":"ruin"},"sample"]},
{"dig":[{"square":{"column":8,"row":2},"layer":"ruin"},"sample"]},
{"examine":{"spot":{"square":{"column":2,"row":4},"layer":"villa"},"trace":"pollen"}},
{"publish":"vines"},
{"examine":{"spot":{"square":{"column":2,"row":4},"layer":"villa"},"trace":"carbon"}},
{"examine":{"spot":{"square":{"column":3,"row":0},"layer":"farm"},"trace":"pollen"}},
{"examine":{"spot":{"square":{"column":3,"row":0},"layer":"farm"},"trace":"carbon"}},
{"publish":"holy_ground"},
{"examine":{"spot":{"square":{"column":5,"row":0},"layer":"ruin"},"trace":"pollen"}},
{"examine":{"spot":{"square":{"column":5,"row":0},"layer":"ruin"},"trace":"carbon"}},
{"publish":"squatters"},
{"examine":{"spot":{"square":{"column":8,"row":2},"layer":"ruin"},"trace":"pollen"}},
{"examine":{"spot":{"square":{"column":8,"row":2},"layer":"ruin"},"trace":"carbon"}},
{"publish":"fire"},
"end_season",
{"dig":[{"square":{"column":2,"row":1},"layer":"farm"},"sample"]},
{"dig":[{"square":{"column":8,"row":2},"layer":"villa"},"sample"]},
{"dig":[{"square":{"column":1,"row":5},"layer":"ruin"},"shovel"]},
{"dig":[{"square":{"column":1,"row":5},"layer":"villa"},"shovel"]},
{"dig":[{"square":{"column":7,"row":2},"layer":"farm"},"sample"]},
{"dig":[{"square":{"column":5,"row":2},"layer":"ruin"},"shovel"]},
{"dig":[{"square":{"column":2,"row":5},"layer":"ruin"},"shovel"]},
{"examine":{"spot":{"square":{"column":3,"row":0},"layer":"villa"},"trace":"seeds"}},
{"examine":{"spot":{"square":{"column":8,"row":4},"layer":"villa"},"trace":"seeds"}},
{"examine":{"spot":{"square":{"column":8,"row":0},"layer":"villa"},"trace":"seeds"}},
{"publish":"child"},
{"examine":{"spot":{"square":{"column":2,"row":1},"layer":"villa"},"trace":"seeds"}},
{"examine":{"spot":{"square":{"column":3,"row":1},"layer":"ruin"},"trace":"seeds"}},
{"examine":{"spot":{"square":{"column":2,"row":4},"layer":"villa"},"trace":"seeds"}},
{"publish":"wine"},
{"examine":{"spot":{"square":{"column":3,"row":0},"layer":"farm"},"trace":"seeds"}},
{"examine":{"spot":{"square":{"column":5,"row":0},"layer":"ruin"},"trace":"seeds"}},
{"examine":{"spot":{"square":{"column":8,"row":2},"layer":"ruin"},"trace":"seeds"}},
{"examine":{"spot":{"square":{"column":2,"row":1},"layer":"farm"},"trace":"pollen"}},
{"examine":{"spot":{"square":{"column":2,"row":1},"layer":"farm"},"trace":"carbon"}},
{"publish":"old_farm"},
{"examine":{"spot":{"square":{"column":2,"row":1},"layer":"farm"},"trace":"seeds"}},
{"examine":{"spot":{"square":{"column":8,"row":2},"layer":"villa"},"trace":"pollen"}},
{"examine":{"spot":{"square":{"column":8,"row":2},"layer":"villa"},"trace":"carbon"}},
{"examine":{"spot":{"square":{"column":8,"row":2},"layer":"villa"},"trace":"seeds"}},
{"publish":"army"},
{"examine":{"spot":{"square":{"column":7,"row":2},"layer":"farm"},"trace":"pollen"}},
{"examine":{"spot":{"square":{"column":7,"row":2},"layer":"farm"},"trace":"carbon"}},
{"examine":{"spot":{"square":{"column":7,"row":2},"layer":"farm"},"trace":"seeds"}},
{"publish":"beer"},
"end_season",
{"dig":[{"square":{"column":5,"row":2},"layer":"villa"},"sample"]},
{"dig":[{"square":{"column":5,"row":0},"layer":"villa"},"sample"]},
{"dig":[{"square":{"column":1,"row":4},"layer":"farm"},"sample"]},
{"dig":[{"square":{"column":5,"row":4},"layer":"ruin"},"shovel"]},
{"dig":[{"square":{"column":5,"row":4},"layer":"villa"},"trowel"]},
{"dig":[{"square":{"column":5,"row":5},"layer":"ruin"},"shovel"]},
{"examine":{"spot":{"square":{"column":3,"row":0},"layer":"villa"},"trace":"soil"}},
{"examine":{"spot":{"square":{"column":8,"row":4},"layer":"villa"},"trace":"soil"}},
{"publish":"forgery"},
{"examine":{"spot":{"square":{"column":8,"row":0},"layer":"villa"},"trace":"soil"}},
{"examine":{"spot":{"square":{"column":2,"row":1},"layer":"villa"},"trace":"soil"}},
{"examine":{"spot":{"square":{"column":3,"row":1},"layer":"ruin"},"trace":"soil"}},
{"examine":{"spot":{"square":{"column":2,"row":4},"layer":"villa"},"trace":"soil"}},
{"examine":{"spot":{"square":{"column":3,"row":0},"layer":"farm"},"trace":"soil"}},
{"examine":{"spot":{"square":{"column":5,"row":0},"layer":"ruin"},"trace":"soil"}},
{"examine":{"spot":{"square":{"column":8,"row":2},"layer":"ruin"},"trace":"soil"}},
{"examine":{"spot":{"square":{"column":2,"row":1},"layer":"farm"},"trace":"soil"}},
{"examine":{"spot":{"square":{"column":8,"row":2},"layer":"villa"},"trace":"soil"}},
{"examine":{"spot":{"square":{"column":7,"row":2},"layer":"farm"},"trace":"soil"}},
{"examine":{"spot":{"square":{"column":5,"row":2},"layer":"villa"},"trace":"pollen"}},
{"examine":{"spot":{"square":{"column":5,"row":2},"layer":"villa"},"trace":"carbon"}},
{"examine":{"spot":{"square":{"column":5,"row":2},"layer":"villa"},"trace":"seeds"}},
{"examine":{"spot":{"square":{"column":5,"row":2},"layer":"villa"},"trace":"soil"}},
{"examine":{"spot":{"square":{"column":5,"row":0},"layer":"villa"},"trace":"pollen"}},
{"examine":{"spot":{"square":{"column":5,"row":0},"layer":"villa"},"trace":"carbon"}},
{"examine":{"spot":{"square":{"column":5,"row":0},"layer":"villa"},"trace":"seeds"}},
{"publish":"menu"},
{"examine":{"spot":{"square":{"column":5,"row":0},"layer":"villa"},"trace":"soil"}},
{"examine":{"spot":{"square":{"column":1,"row":4},"layer":"farm"},"trace":"pollen"}},
{"examine":{"spot":{"square":{"column":1,"row":4},"layer":"farm"},"trace":"carbon"}},
{"examine":{"spot":{"square":{"column":1,"row":4},"layer":"farm"},"trace":"seeds"}},
{"examine":{"spot":{"square":{"column":1,"row":4},"layer":"farm"},"trace":"soil"}},
"end_season",
{"dig":[{"square":{"column":5,"row":4},"layer":"farm"},"sample"]},
{"dig":[{"square":{"column":1,"row":2},"layer":"villa"},"sample"]},
{"examine":{"spot":{"square":{"column":5,"row":4},"layer":"farm"},"trace":"pollen"}},
{"examine":{"spot":{"square":{"column":5,"row":4},"layer":"farm"},"trace":"carbon"}},
{"examine":{"spot":{"square":{"column":5,"row":4},"layer":"farm"},"trace":"seeds"}},
{"examine":{"spot":{"square":{"column":5,"row":4},"layer":"farm"},"trace":"soil"}},
{"publish":"wildwood"},
{"examine":{"spot":{"square":{"column":1,"row":2},"layer":"villa"},"trace":"pollen"}},
{"examine":{"spot":{"square":{"column":1,"row":2},"layer":"villa"},"trace":"carbon"}},
{"examine":{"spot":{"square":{"column":1,"row":2},"layer":"villa"},"trace":"seeds"}},
{"examine":{"spot":{"square":{"column":1,"row":2},"layer":"villa"},"trace":"soil"}},
{"publish":"painter"},
"end_season",
{"dig":[{"square":{"column":0,"row":0},"layer":"ruin"},"sample"]},
{"publish":"owner"},
{"dig":[{"square":{"column":0,"row":0},"layer":"villa"},"sample"]},
{"publish":"burial"},
{"dig":[{"square":{"column":2,"row":0},"layer":"villa"},"sample"]},
{"publish":"cheat"},
{"dig":[{"square":{"column":5,"row":5},"layer":"villa"},"sample"]},
{"examine":{"spot":{"square":{"column":0,"row":0},"layer":"ruin"},"trace":"pollen"}},
{"examine":{"spot":{"square":{"column":0,"row":0},"layer":"ruin"},"trace":"carbon"}},
{"examine":{"spot":{"square":{"column":0,"row":0},"layer":"ruin"},"trace":"seeds"}},
{"examine":{"spot":{"square":{"column":0,"row":0},"layer":"ruin"},"trace":"soil"}},
{"examine":{"spot":{"square":{"column":0,"row":0},"layer":"villa"},"trace":"pollen"}},
{"examine":{"spot":{"square":{"column":0,"row":0},"layer":"villa"},"trace":"carbon"}},
{"examine":{"spot":{"square":{"column":0,"row":0},"layer":"villa"},"trace":"seeds"}},
{"examine":{"spot":{"square":{"column":0,"row":0},"layer":"villa"},"trace":"soil"}},
{"examine":{"spot":{"square":{"column":2,"row":0},"layer":"villa"},"trace":"pollen"}},
{"examine":{"spot":{"square":{"column":2,"row":0},"layer":"villa"},"trace":"carbon"}},
{"examine":{"spot":{"square":{"column":2,"row":0},"layer":"villa"},"trace":"seeds"}},
{"examine":{"spot":{"square":{"column":2,"row":0},"layer":"villa"},"trace":"soil"}},
{"examine":{"spot":{"square":{"column":5,"row":5},"layer":"villa"},"trace":"pollen"}},
{"examine":{"spot":{"square":{"column":5,"row":5},"layer":"villa"},"trace":"carbon"}},
{"examine":{"spot":{"square":{"column":5,"row":5},"layer":"villa"},"trace":"seeds"}},
{"examine":{"spot":{"square":{"column":5,"row":5},"layer":"villa"},"trace":"soil"}},
{"publish":"oxen"},
"end_season",
{"examine":{"spot":{"square":{"column":0,"row":0},"layer":"ruin"},"trace":"dna"}},
{"publish":"plague"},
{"examine":{"spot":{"square":{"column":0,"row":0},"layer":"villa"},"trace":"dna"}},
{"publish":"traveler"},
{"examine":{"spot":{"square":{"column":2,"row":0},"layer":"villa"},"trace":"dna"}},
{"publish":"worms"},
{"examine":{"spot":{"square":{"column":5,"row":5},"layer":"villa"},"trace":"dna"}},
{"publish":"wool"},
"extend_season",
{"survey":{"instrument":"radar","center":{"column":4,"row":2}}},
"end_season"
]}
