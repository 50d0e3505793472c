# Pour While It's Hot

A foundry dispatcher that gives each ladle crew a sequence of molds to fill before the iron cools.
