title: Red lentil dal
date: 2026-11-20
tags: dinner
serves: 4
goes_with: baking/naan
ingredients: 250 g of red lentils, 1 onion, cumin, turmeric

Simmer the lentils with the turmeric until they fall apart.

Fry the onion and the cumin, and stir them in.
