{
  "spacing": { "sm": "0.5rem", "md": "1rem", "gutter": "md" },
  "components": {
    "toolbar": {
      "gap": "sm",
      "children": [
        { "name": "logo", "min": 80, "max": 160 },
        { "name": "search", "min": 140, "basis": 200, "grow": 3 },
        { "name": "account", "basis": 96, "grow": 0, "shrink": 0 }
      ]
    },
    "cards": {
      "gap": "gutter",
      "children": [
        { "name": "first", "min": 160 },
        { "name": "second", "min": 160 },
        { "name": "third", "min": 160 }
      ]
    },
    "tabs": {
      "children": [{ "name": "details" }, { "name": "reviews" }]
    }
  },
  "layouts": {
    "bakery": {
      "gap": "gutter",
      "children": [
        { "name": "menu", "min": 180, "max": 280 },
        { "name": "cakes", "min": 320, "grow": 4, "use": "cards" }
      ]
    },
    "clinic": {
      "children": [{ "name": "header", "max": 1200, "use": "toolbar" }]
    }
  }
}
