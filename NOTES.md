# Notes

## Open questions
SPEC.md leaves these open. Each has the answer that the program uses today.
- **Which index formula does the bank publish?** We use the arithmetic mean of the price changes, weighted by last month's spending (Laspeyres), at every level. Many offices take a geometric mean of an item's shops, which gives a slightly lower figure.
- **What is a suspicious jump?** A rise or a fall of more than 20% per unit.
- **Should an accepted jump fill other gaps?** It does, like any other real price. So a one-off jump in one shop spreads to the shops that haven't reported the item yet.

## Rules that must always hold
1. The category contributions on the screen add up exactly to the headline on the screen, and each category's parts add up to it.
2. Prices are compared per unit, so a smaller package at the same price is an increase.
3. A real price replaces its estimate completely.
4. A suspicious jump stays out of the figure until I accept it, and a price that I exclude stays out.
5. A gap is filled from the most similar goods that have prices, and is never shown as collected.
6. My decisions survive a restart, and each applies only to the prices that I saw.
7. A half-written or faulty line never becomes a price, and the surveyors' file is never changed.
