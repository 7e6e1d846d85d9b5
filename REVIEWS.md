# Reviews

## January 8, 2027, of 4fffd33

Everything below was seen on the page, in page tests that aren't committed. Today is March 1, 2027 unless a case says otherwise, and the van and the delivery terms are as the page starts them. Rows are date, item, quantity and price.

**What was tried:** spare days with odd entries, and from two tabs; recording, counting and pasting the shop's copy in different orders; removing a record; joining and parting names; replacing a history and pasting it back; odd labels, prices and refunds; most of README.md's limits; and screenshots at 390 and 1,280 wide. On 150 random one-product households, the needed, spare and early packs and the total matched a separate calculation, and recording emptied the basket. A 380 KB history of 300 products, topped up to $499.99, took a second or two for each change. Nothing panicked, and no bug was found in spare days themselves.

### Bugs, worst first

**1. The shop's copy is added to a count that already included it.**

- Input: paste `2027-01-04,Coffee 250 g,2,6.00` and `2027-02-01,Coffee 250 g,2,6.00`, and press "I ordered this". On March 3, say that 250 g is left. Then add the email "March 3, 2027", "2 x Coffee 250 g $12.00".
- Right: 250 g left, and 1 pack for $12.95, as just before the paste, and as when she pastes first and counts second. What she says after recording includes those packs, and the owner's limit is only for a copy that's dated *after* the count.
- Seen: the email replaces the record, 750 g is left, and the basket is empty, with no warning. She runs out 11 days or more before the van.

**2. A label that gives its total and then its pieces is multiplied twice.**

- Input: `2027-01-04,Coffee 250 g,2,6.00` and `2027-02-01,Coffee 500 g (2 x 250 g),1,12.00`.
- Right: the pack holds 500 g, so none is left and the basket is $18.95. "2 x 250 g (500 g)" is read rightly.
- Seen: it's taken for 1 kg, so 500 g is left and the basket is empty, with no warning. Likewise `2027-01-04,Yogurt 500 g (4 x 125 g),4,2.00` and `2027-02-01,Yogurt 125 g,16,0.60` give 2 kg a week in place of 500 g, and "4 × Yogurt 4 × 500 g", a size that was never sold.

**3. Undoing a join leaves fresh food with the other product's shelf life, and it's bought early.**

- Input: `2027-01-04,Milk 1 L,4,1.50`, `2027-02-01,Milk 1 L,4,1.50` and `2027-01-04,UHT milk 1 L,1,1.50`. Put the van on March 8, make delivery free from $12, and turn on bringing goods forward. Say that UHT milk keeps for 180 days. In Milk's dialog, join UHT milk and save. Open it again, take UHT milk off, and save.
- Right: 1 × Milk, $8.45, as before the join. She never said how long Milk keeps, and its guess is 10 days. SPEC.md rules out bringing forward what's expected to expire, and README.md rules out any food whose shelf life she hasn't given.
- Seen: 8 × Milk, 7 early, and "It should keep until Aug 28", with no warning. The only sign is that "Keeps for" is already filled in with 180 when she parts them.

**4. "1.000 g" is read as one gram, in a history that has decimal commas.**

- Input: `04.01.2027;Reis 1.000 g;1;2,50 €`, `01.02.2027;Reis 500 g;2;1,50 €` and `15.02.2027;Tee 50 g;1;1,00 €`.
- Right: the first pack is 1 kg, so she uses 250 g a week and has run out. Or else the line is left out and listed.
- Seen: "You use about 1.07 g a month", the rice lasts until October 1, 2103, and the basket is empty. If both orders are of that pack, the basket has "1 × Reis 1 g".

**5. Ordinary bin bags can't be pasted.**

- Input: rows for `Bin bags 10 L 20 pack`, `Bin bags 50 L 20 pack`, `Bin liners 30L x 20` or `Trash bags 13 gallon 40 pack`.
- Right: a pack of 20 or 40, as with "Trash bags 13 gallon 40 ct". README.md gives no limit that covers these.
- Seen: each is left out, so it's never suggested. The preview's reason is "It has no name, or a size that no pack could be."

**6. A spreadsheet's price with a no-break space before "€" isn't read.**

- Input: tab-separated rows under "Date, Item, Quantity, Price", where the price is `6,00 €` with U+00A0 for its space, as French and German number formats write it.
- Right: €6.00, as with a plain space, which looks the same.
- Seen: the row is left out, with "It has no price that can be read."

**7. Replacing a history and pasting it back can lose a shelf life.**

- Input: paste `Tea bags 250 g` on January 4 and February 1, and say that it keeps for 300 days. Set 14 spare days. Replace the history with one of `Tea 80 bags` on those days, and then paste the first one back.
- Right: Tea bags still keeps for 300 days, and has its spare pack. Another product's shelf life, count and joined name all survived the same steps.
- Seen: the 300 days moved to "Tea" and stayed there. Tea bags has no spare pack, and asks how long it keeps.

### For the owner to decide

These follow README.md's rules or are among its limits, but each can hurt.

- **Things that differ only in a measure beside a count are one product, in one size.** "Trash bags 13 gallon 40 ct" at $9 and "Trash bags 55 gallon 40 ct" at $25, each bought once, give "1 × Trash bags 40 ct" at $25. That's added on a guess, and the list doesn't say which to buy. "Water 1 L 12 ct" and "Water 250 ml 12 ct" count as the same amount.
- **One purchase in two emails is added on a guess.** Truffle oil under "Order placed January 4, 2027" and again under "Delivered January 12, 2027" goes in the basket, at 88 ml a week.
- **Food with a household word is brought forward unasked.** With 14 spare days, "Laundry Day coffee" gets 2 spare packs. So does the misspelled "Milk 1 litter", which "should keep until Feb 28, 2029".
- **Charges are ordered.** "Amount due $12.00" and "You saved $2.00" in two emails become lines, and turn an $18.95 basket into $32.95.
- **A small separate order cancels a recorded one.** Record coffee and soap, and paste an order of soap alone from three days later. The coffee is asked for again.
- **Some things count twice.** A shop's copy that's dated a week after the record left 833 g of coffee in place of 375 g, and raised the pace by a third. Rows pasted again without a header doubled the basket.
- **Some sizes are far out, with no notice.** "12 pack 12 rolls" gives 36 rolls a week in place of 3. "Milk ½ gal" counts as a gallon. "12 x 85 g (Pack of 4)" before four single boxes leaves the cat food out of the basket when it has run out. "92 fl oz 64 loads" beside "2 x 46 fl oz" gives 736 fl oz a week.
- **Some quantities and prices are too.** "9 Lives cat food 3 lb $9.00" orders 9 bags at $1.00. "Flour Net quantity 500 g $2.00" orders 500 packs at $0.00. A quantity of 4 under the title "Amount" orders a quarter of what's needed.
- **A quantity that's written another way splits a product.** In an email, "2 Coffee $12.00" and "3 Coffee $18.00" are two products, each bought once. So are lines with the quantity between the name and the price.
