# Reviews

Bugs 1, 2, 3, 8 and 10 have been fixed, and so has the half of 13 that's about a shelf life. The others stand, and README.md gives their limits.

## January 8, 2027, of 4fffd33

Everything below was seen on the page, in page tests that aren't committed. Today is March 1, 2027 unless a case says otherwise, and the van and the delivery terms are as the page starts them. Rows are date, item, quantity and price.

**What was tried:** spare days with odd entries, and from two tabs; recording, counting and pasting the shop's copy in different orders; removing a record; joining and parting names; replacing a history and pasting it back; odd labels, prices and refunds; most of README.md's limits; and screenshots at 390 and 1,280 wide. On 150 random one-product households, the needed, spare and early packs and the total matched a separate calculation, and recording emptied the basket. A 380 KB history of 300 products, topped up to $499.99, took a second or two for each change. Nothing panicked, and no bug was found in spare days themselves.

### Bugs, worst first

**1. The shop's copy is added to a count that already included it.**

- Input: paste `2027-01-04,Coffee 250 g,2,6.00` and `2027-02-01,Coffee 250 g,2,6.00`, and press "I ordered this". On March 3, say that 250 g is left. Then add the email "March 3, 2027", "2 x Coffee 250 g $12.00".
- Right: 250 g left, and 1 pack for $12.95, as just before the paste, and as when she pastes first and counts second. What she says after recording includes those packs, and the owner's limit is only for a copy that's dated *after* the count.
- Seen: the email replaces the record, 750 g is left, and the basket is empty, with no warning. She runs out 11 days or more before the van.

**2. A label that gives its total and then its pieces is multiplied twice.**

- Input: `2027-01-04,Coffee 250 g,2,6.00` and `2027-02-01,Coffee 500 g (2 x 250 g),1,12.00`.
- Right: the pack holds 500 g, so none is left and the basket is $18.95. "2 x 250 g (500 g)" is read rightly.
- Seen: it's taken for 1 kg, so 500 g is left and the basket is empty, with no warning. Likewise `2027-01-04,Yogurt 500 g (4 x 125 g),4,2.00` and `2027-02-01,Yogurt 125 g,16,0.60` give 2 kg a week in place of 500 g, and "4 × Yogurt 4 × 500 g", a size that was never sold.

**3. Undoing a join leaves fresh food with the other product's shelf life, and it's bought early.**

- Input: `2027-01-04,Milk 1 L,4,1.50`, `2027-02-01,Milk 1 L,4,1.50` and `2027-01-04,UHT milk 1 L,1,1.50`. Put the van on March 8, make delivery free from $12, and turn on bringing goods forward. Say that UHT milk keeps for 180 days. In Milk's dialog, join UHT milk and save. Open it again, take UHT milk off, and save.
- Right: 1 × Milk, $8.45, as before the join. She never said how long Milk keeps, and its guess is 10 days. SPEC.md rules out bringing forward what's expected to expire, and README.md rules out any food whose shelf life she hasn't given.
- Seen: 8 × Milk, 7 early, and "It should keep until Aug 28", with no warning. The only sign is that "Keeps for" is already filled in with 180 when she parts them.

**4. "1.000 g" is read as one gram, in a history that has decimal commas.**

- Input: `04.01.2027;Reis 1.000 g;1;2,50 €`, `01.02.2027;Reis 500 g;2;1,50 €` and `15.02.2027;Tee 50 g;1;1,00 €`.
- Right: the first pack is 1 kg, so she uses 250 g a week and has run out. Or else the line is left out and listed.
- Seen: "You use about 1.07 g a month", the rice lasts until October 1, 2103, and the basket is empty. If both orders are of that pack, the basket has "1 × Reis 1 g".

**5. Ordinary bin bags can't be pasted.**

- Input: rows for `Bin bags 10 L 20 pack`, `Bin bags 50 L 20 pack`, `Bin liners 30L x 20` or `Trash bags 13 gallon 40 pack`.
- Right: a pack of 20 or 40, as with "Trash bags 13 gallon 40 ct". README.md gives no limit that covers these.
- Seen: each is left out, so it's never suggested. The preview's reason is "It has no name, or a size that no pack could be."

**6. A spreadsheet's price with a no-break space before "€" isn't read.**

- Input: tab-separated rows under "Date, Item, Quantity, Price", where the price is `6,00 €` with U+00A0 for its space, as French and German number formats write it.
- Right: €6.00, as with a plain space, which looks the same.
- Seen: the row is left out, with "It has no price that can be read."

**7. Replacing a history and pasting it back can lose a shelf life.**

- Input: paste `Tea bags 250 g` on January 4 and February 1, and say that it keeps for 300 days. Set 14 spare days. Replace the history with one of `Tea 80 bags` on those days, and then paste the first one back.
- Right: Tea bags still keeps for 300 days, and has its spare pack. Another product's shelf life, count and joined name all survived the same steps.
- Seen: the 300 days moved to "Tea" and stayed there. Tea bags has no spare pack, and asks how long it keeps.

### For the owner to decide

These follow README.md's rules or are among its limits, but each can hurt.

- **Things that differ only in a measure beside a count are one product, in one size.** "Trash bags 13 gallon 40 ct" at $9 and "Trash bags 55 gallon 40 ct" at $25, each bought once, give "1 × Trash bags 40 ct" at $25. That's added on a guess, and the list doesn't say which to buy. "Water 1 L 12 ct" and "Water 250 ml 12 ct" count as the same amount.
- **One purchase in two emails is added on a guess.** Truffle oil under "Order placed January 4, 2027" and again under "Delivered January 12, 2027" goes in the basket, at 88 ml a week.
- **Food with a household word is brought forward unasked.** With 14 spare days, "Laundry Day coffee" gets 2 spare packs. So does the misspelled "Milk 1 litter", which "should keep until Feb 28, 2029".
- **Charges are ordered.** "Amount due $12.00" and "You saved $2.00" in two emails become lines, and turn an $18.95 basket into $32.95.
- **A small separate order cancels a recorded one.** Record coffee and soap, and paste an order of soap alone from three days later. The coffee is asked for again.
- **Some things count twice.** A shop's copy that's dated a week after the record left 833 g of coffee in place of 375 g, and raised the pace by a third. Rows pasted again without a header doubled the basket.
- **Some sizes are far out, with no notice.** "12 pack 12 rolls" gives 36 rolls a week in place of 3. "Milk ½ gal" counts as a gallon. "12 x 85 g (Pack of 4)" before four single boxes leaves the cat food out of the basket when it has run out. "92 fl oz 64 loads" beside "2 x 46 fl oz" gives 736 fl oz a week.
- **Some quantities and prices are too.** "9 Lives cat food 3 lb $9.00" orders 9 bags at $1.00. "Flour Net quantity 500 g $2.00" orders 500 packs at $0.00. A quantity of 4 under the title "Amount" orders a quarter of what's needed.
- **A quantity that's written another way splits a product.** In an email, "2 Coffee $12.00" and "3 Coffee $18.00" are two products, each bought once. So are lines with the quantity between the name and the price.

## January 8, 2027, a second review, of bca4d61

This one looked where the first didn't, and its bugs are numbered on from that one's. The code is the same, so bugs 1 to 7 stand. Everything below was seen on the page, in page tests that aren't committed. Today is March 1, 2027, and the van and the terms are as the page starts them, unless a case says otherwise. Rows are date, item, quantity and price.

**What was tried:** names that are nearly alike, or that have a number in them; delivery slots, bullets and forwarded emails; other shops' column titles; files with a byte order mark or odd line ends; dialogs left open in two tabs; a joined product leaving the history; full storage; typing a count in English and German; being away for the whole period; and coming back after a day, three weeks and three months. Nothing panicked on 10,500 lines of jumbled sizes, dates and prices. A 375 KB history of emails, with 2,783 products, took 26 seconds in all to load, move the van ten times and record. Topping up 150 products to a sum that their prices can't make exactly took a second or two for each change.

### Bugs, worst first

**8. A delivery's hour is read as its year.**

- Input: the five lines "Order placed January 4, 2027", "Arriving January 5, 10 to 11 am", "2 x Coffee 250 g $12.00", "February 1, 2027" and "2 x Coffee 250 g $12.00".
- Right: 2 packs, $18.95, as with "Arriving January 5, 10 am". README.md says that a heading with no year, just under a dated one, changes nothing.
- Seen: the first order is dated January 5, 2010, and no line is left out. She uses "2.41 g a month", the coffee lasts until 2044, and the basket is empty. "Delivery slot: Tuesday 5 January, 10 - 11am" does the same, and "Delivered January 5, 12 items" gives 2012. Even a full date can lose: "Order 7, January 15, 2027" is January 7, 2015.

**9. Two things that differ by an "s" or an accent are one product, and it's added on a guess.**

- Input: `2027-01-04,Peppers 500 g,1,2.50` and `2027-02-01,Pepper 50 g,1,3.00`.
- Right: an empty basket, as with "Bell peppers". The vegetable and the spice were each bought once, and SPEC.md rules out adding either.
- Seen: "1 × Pepper 500 g", $9.45, with no warning, and the dialog has no name to take off. Likewise "Mints 200 g" and then "Mint 30 g" give "1 × Mint 200 g", "Pâtes 500 g" and "Pâté 200 g" give "1 × Pâté 500 g", and "Rosé 750 ml" and "Roses" give "1 × Roses 750 ml".

**10. A number in a name is taken for the pack's count, in place of the real one.**

- Input: `2027-01-04,Ariel All in 1 Pods 15 ct,2,5.00` and `2027-02-01,Ariel All in 1 Pods 120 ct,1,30.00`.
- Right: 90 pods are left and the basket is empty, as with "Ariel Pods". README.md says that such numbers stay in the name, and gives "All in 1" and "size 4" as its examples.
- Seen: both packs are "1 pods", and the basket is "2 × Ariel All in 1 pods", $66.95, with no warning. "Tide 3 in 1 Pods 112 ct" and "Omega 3 Capsules 240 ct" are misread in the same way. "Nappies Size 4 x 44" and "Nappies Size 4 x 176" are two products of "4 ct", so neither is suggested. "Nappies Size 4 x44" and "Nappies Size 5 x39", each bought once, are one product, and give "1 × Nappies Size 5 ct".

**11. A bullet before an email's quantity wipes out the multipack.**

- Input: "January 4, 2027", "- 2 x Cat food 12 x 85 g $16.80", "February 1, 2027" and "- 1 x Cat food 40 x 85 g $24.90".
- Right: 510 g a week, 1.36 kg left, and 1 pack of 12 for $15.35, as without the dashes. Or else the lines are left out and listed.
- Seen: 43 g a week, none left, and "1 × Cat food 2 × 85 g" for $23.75, a size that was never sold, with no warning. "•" and a forwarded email's ">" are misread too, and they stay in the name.

**12. Fresh food gets the shelf life that she gave for tins, and is brought forward.**

- Input: paste `2026-12-07,Salmon 200 g tin,4,3.00` and `2027-01-04,Salmon 200 g tin,4,3.00`, and say that it keeps for 700 days. Add `2027-02-01,Salmon 400 g,1,5.00`, which is fresh, and set 14 spare days.
- Right: no spare pack of the fresh salmon. She bought it once, joined no names and never said how long it keeps, and the page's own guess for it is 3 days.
- Seen: "3 × Salmon 400 g", 1 spare, and "It should keep until Jan 29, 2029", with no warning. The word "tin" is shown nowhere on the line.

**13. Saving a product's dialog undoes what another tab saved, in fields that she didn't touch.**

- Input: paste `2027-01-04,Milk 1 L,4,1.50` and `2027-02-01,Milk 1 L,4,1.50`. Say that it keeps for 180 days, put the van on March 8, and set 14 spare days. Open Milk's dialog. In a second tab, correct "Keeps for" to 7. In the first, press "None" for what's left, and save.
- Right: it keeps for 7 days, and the basket is 1 pack, $8.45. Or else she's warned, as she is in the dialog for orders.
- Seen: it's back at 180 days, and the basket is 3 packs, 2 of them spare, with no warning. A name that the second tab joined is parted again in the same way, even by a "Save" with nothing changed.

**14. Two separate products can share one "Keeps for".**

- Input: paste `2026-12-07,Milk 1 L,4,1.50`, `2027-01-04,Fresh milk 1 L,4,1.50`, `2027-02-01,Fresh milk 1 L,4,1.50` and `2027-01-04,UHT milk 1 L,1,1.50`. Join both other names to Milk, and then delete the December row, so that each has its own line again. Put the van on March 8, set 14 spare days, and say that UHT milk keeps for 180 days.
- Right: 1 × Fresh milk, $8.45. README.md says that each name is a product again, and she gave no shelf life for this one. Unlike in bug 3, the number was given while the two were apart.
- Seen: 3 × Fresh milk, 2 spare, and "It should keep until Aug 28". It works the other way too: 7 days for Fresh milk shows up in UHT milk's dialog.

**15. A column of item numbers is taken for the products' names.**

- Input: `Date,Item #,Description,Qty,Price`, `2027-01-04,1041,Coffee 1 kg,1,20.00` and `2027-02-01,2210,Coffee 250 g,1,6.00`.
- Right: 1 × Coffee 1 kg, $26.95, as when that column is titled "SKU".
- Seen: two products named "1041" and "2210", with no sizes, and an empty basket. If an item is bought twice, the basket says "2 × 1041".

**16. Two ways of writing a price for each pack aren't read.**

- Input: "2 x Coffee 250 g $6.00 Each" or "2 x Tea 80 bags @$3.00", under a date.
- Right: 2 packs at that price. README.md says that a price may say "each" or come right after "@".
- Seen: each line is left out, with "It has no price that can be read."

Bug 4 has a twin, which its fix should cover: in a history with decimal commas, `04.01.2027;Äpfel 1,254 kg;1;3,75 €` is left out as a size that no pack could be, though "0,980 kg" is read.

### For the owner to decide

These follow README.md's rules, or no rule covers them, but each can hurt.

- **A small order just after stocking up multiplies the pace.** Buy 2 packs of coffee on January 4, 8 on February 1 and 1 on February 3. The page takes all 8 to have gone in two days, says that none is left, and asks for 10 more. Without the last order, her pace is 2 packs in four weeks.
- **An old free sample divides it.** A free 10 g of coffee on June 1, before paid orders of 500 g on January 4 and February 1, gives 15 g a week in place of 125 g. The basket is empty when she has run out.
- **Goods that never came count as being at home.** A row whose "Status" is "Cancelled" is a purchase. So is "2 x Coffee 250 g $0.00" under "Out of stock". Either one empties the basket of coffee.
- **A size in a column that isn't known is dropped, with no notice.** Under "Weight", 2 packs of 250 g and then 1 of 2 kg give 2 packs at $40.00, where "Size" gives an empty basket. With "Size" and "Unit" apart, 500 g and 1 kg of coffee beans are "500 ct" and "1 ct".
- **The first measure in a label may not be its size.** "Greek yogurt 15g protein 5.3 oz" and "Greek yogurt 15g protein 32 oz" are both 15 g. Six small pots and then one tub give an order for six tubs.
- **Counted food is never doubted again.** Count 8 L of milk, and say that it keeps for 7 days. Three weeks later the page says that it "lasts until Apr 26", with no warning, and orders none. README.md says that food at home that might have expired gets a warning.
- **After a break, one order of anything ends every product.** With coffee and soap last pasted in November, the basket has both. Add candles from February 26, and it's empty, since she seems to have stopped using them. Each has to be brought back by its own count.
- **The list can name something that isn't sold, or give an old price.** "Store coffee 500 g" joined to "Lavazza coffee 250 g" is copied as "1 × Lavazza coffee 500 g", and priced as the store's. "Rice 1 kg" at $2.00 and then "Rice 1000 g" at $4.00 is priced at $2.00.
- **More ways of writing an email go wrong, with no notice.** In a numbered list, "1. Coffee" and "2. Coffee" are two products. "Cat food 12 x 85 g x 4 $33.60" is one box at $33.60. "2 x Coffee 250 g $12.00 Save $2.00" is priced at $1.00 a pack.
- **Some files aren't read.** A CSV row with a line break inside a quoted cell is left out, and listed. A file whose lines end in a carriage return alone gives no purchases, and lists nothing.
- **"Remove" deletes a recorded order at one press.** It doesn't ask, and there's no undo.
