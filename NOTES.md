# Notes

## Open questions
- **Should an optional default be replaced by one that costs more?** The spec says that missing defaults are replaced, so they are, even where the guest needn't pick anything. Free cheese that runs out can thus become paid bacon, which the guest can untick. The starting price isn't affected.
- **Can an option lower a price, as in "no cheese, 50 cents off"?** Not today: no price or supplement is negative.
- **Should a dish that's hidden by hand still be served in set meals?** Today it isn't, so a dish can't be sold in set meals alone.

## Rules that must always hold
1. Whatever a guest sees on the menu can be ordered, with enough available options for every required choice.
2. Nothing that can be ordered is missing from the menu.
3. The advertised starting price is the price of the cheapest valid order, to the cent.
4. Restocking never reveals something that's hidden by hand, or that still lacks another ingredient.
5. The defaults always make a valid order, and an owner's default is only replaced while it's unavailable.
6. Staff are told why each item is off the menu, and a restock brings back just what its preview said.
7. Nobody changes another restaurant's menu or sees its kitchen, and a cook changes nothing but stock.
