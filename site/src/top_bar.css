.example { margin: 0 12px 0 0; font-size: 0.85rem }
