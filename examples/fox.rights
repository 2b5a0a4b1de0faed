territory world
territory europe, japan under world
territory france, germany under europe
use print, digital
use books, cards under print
picture fox

# The agent sells European print, apart from cards in France.
agent: begin
agent: grant exclusive acme of fox to 'Acme Press' in europe for print from 2027-01-01 through 2029-12-31 except in france for cards

# Meanwhile the illustrator sells cards. France is free, but Germany depends on the agent's deal.
mine: begin
mine: grant exclusive paris of fox to 'Cartes de Paris' in france for cards from 2027-06-01 through 2028-05-31
mine: grant nonexclusive berlin of fox to Kartenhaus in germany for cards from 2027-06-01 through 2028-05-31
mine: commit
agent: commit

# Acme gives Germany back. The cards can be sold only once that's signed.
buyback: begin
buyback: narrow acme except in germany from 2027-06-01
retry: begin
retry: grant nonexclusive berlin of fox to Kartenhaus in germany for cards from 2027-06-01 through 2028-05-31
retry: commit
buyback: commit
