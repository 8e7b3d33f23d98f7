{
  "layouts": [
    {
      "name": "Today",
      "floor": [
        "..........................",
        "..........................",
        "..........................",
        "..........................",
        ".########################.",
        "......#............#......",
        "......#............#......",
        "......#............#......",
        "......#............#......",
        "......#............#......",
        "......#............#......",
        "......#............#......",
        "......#............#......",
        ".########################.",
        "..........................",
        "..........................",
        "..........................",
        ".........................."
      ],
      "stations": [
        {
          "name": "Receiving",
          "spot": {
            "left": 0,
            "top": 1,
            "width": 6,
            "height": 3,
            "pickup": "south",
            "drop_off": "south"
          },
          "is_bolted": true
        },
        {
          "name": "Press",
          "spot": {
            "left": 7,
            "top": 1,
            "width": 5,
            "height": 3,
            "pickup": "south",
            "drop_off": "south"
          },
          "is_bolted": true
        },
        {
          "name": "Pack",
          "spot": {
            "left": 14,
            "top": 1,
            "width": 5,
            "height": 3,
            "pickup": "south",
            "drop_off": "south"
          },
          "is_bolted": false
        },
        {
          "name": "Drum",
          "spot": {
            "left": 20,
            "top": 1,
            "width": 5,
            "height": 3,
            "pickup": "south",
            "drop_off": "south"
          },
          "is_bolted": false
        },
        {
          "name": "Wet test",
          "spot": {
            "left": 1,
            "top": 5,
            "width": 5,
            "height": 3,
            "pickup": "east",
            "drop_off": "north"
          },
          "is_bolted": false
        },
        {
          "name": "Paint",
          "spot": {
            "left": 7,
            "top": 5,
            "width": 6,
            "height": 4,
            "pickup": "west",
            "drop_off": "north"
          },
          "is_bolted": true
        },
        {
          "name": "Burner",
          "spot": {
            "left": 15,
            "top": 5,
            "width": 4,
            "height": 3,
            "pickup": "east",
            "drop_off": "north"
          },
          "is_bolted": false
        },
        {
          "name": "Weld",
          "spot": {
            "left": 20,
            "top": 10,
            "width": 5,
            "height": 3,
            "pickup": "west",
            "drop_off": "south"
          },
          "is_bolted": false
        },
        {
          "name": "Tub",
          "spot": {
            "left": 1,
            "top": 10,
            "width": 5,
            "height": 3,
            "pickup": "south",
            "drop_off": "east"
          },
          "is_bolted": false
        },
        {
          "name": "Assembly",
          "spot": {
            "left": 9,
            "top": 10,
            "width": 8,
            "height": 3,
            "pickup": "south",
            "drop_off": "south"
          },
          "is_bolted": false
        },
        {
          "name": "Heat test",
          "spot": {
            "left": 7,
            "top": 14,
            "width": 5,
            "height": 3,
            "pickup": "north",
            "drop_off": "north"
          },
          "is_bolted": false
        },
        {
          "name": "Shipping",
          "spot": {
            "left": 20,
            "top": 14,
            "width": 6,
            "height": 3,
            "pickup": "north",
            "drop_off": "north"
          },
          "is_bolted": true
        }
      ]
    }
  ]
}
