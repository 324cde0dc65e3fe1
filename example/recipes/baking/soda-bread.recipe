title: Soda bread
date: 2026-10-02
tags: bread
ingredients: 500 g of flour, 400 ml of buttermilk, 1 teaspoon of baking soda, salt

Mix, shape into a round, and bake at 200 °C for forty minutes.
