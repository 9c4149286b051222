{
  "spacing": { "sm": "0.5rem", "md": "1rem" },
  "layouts": {
    "bakery": {
      "gap": "md",
      "at": [{ "to": 599, "gap": "sm" }],
      "children": [
        {
          "name": "menu", "min": 180, "grow": 0,
          "at": [{ "to": 899, "min": 120 }, { "to": 599, "hidden": true }]
        },
        { "name": "cakes" },
        { "name": "cart", "min": 100, "grow": 0 }
      ]
    }
  }
}
