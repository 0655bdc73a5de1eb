{"field":7,"moves":[
{"dig":[{"square":{"column":4,"row":0},"layer":"ruin"},"shovel"]},
{"dig":[{"square":{"column":4,"row":0},"layer":"villa"},"sample"]},
{"publish":"mosaic"},
"end_season"
]}
