title: Ajo blanco
date: 2026-08-14
tags: soup, dinner, nuts
serves: 2
ingredients: 100 g of almonds, 1 clove of garlic, 1 slice of stale bread, olive oil

Blend everything with a glass of cold water, and chill it overnight.
