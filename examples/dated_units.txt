pound = 0.45359237 kg

[flour]
pallet = 40 sacks
[flour] until 2024-02-29
sack = 50 lb
[flour] from 2024-03-01
sack = 25 kg
