{
  "spacing": { "sm": "0.5rem" },
  "layouts": {
    "shop": {
      "gap": "sm",
      "children": [
        { "name": "logo", "min": 80, "max": 160 },
        { "name": "search", "min": 160 },
        { "name": "cart", "min": 96, "grow": 0 }
      ]
    }
  }
}
