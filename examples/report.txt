Lot:       WH-0117, Asha Devi
Standard:  Example wheat standard
Delivered: 119 bags, 5932.500 kg

Result: Grade III
It missed Grade II because of:
  moisture: 13.40% of wet weight, where the limit is 13.00%
  stones: 0.62% of whole lot, where the limit is 0.50%
