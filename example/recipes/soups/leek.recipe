title: Leek & potato soup
date: 2027-01-03
tags: soup, dinner
serves: 4
goes_with: baking/soda-bread
ingredients:
- 3 leeks, sliced
- 2 potatoes, diced
- 1 litre of stock

Soften the leeks in butter for ten minutes.

Add the potatoes and the stock, simmer for twenty minutes, and blend.
