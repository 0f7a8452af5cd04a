Lot:       WH-0117, Asha Devi
Standard:  Example wheat standard
Delivered: 119 bags, 5932.500 kg
Moisture:  3 readings, from 13.20% to 13.60%

Result: Grade III
It missed Grade II because of:
  moisture: 13.40% of wet weight, where the limit is 13.00%
  stones: 0.62% of whole lot, where the limit is 0.50%

What to expect
  After             Grade      Limited by            Weight        Loss
  drying to 12.00%  Grade III  stones 0.62%     5838.119 kg   94.381 kg
  cleaning          Grade III  moisture 13.40%  5763.423 kg  169.077 kg
  both              Grade I    nothing          5671.732 kg  260.768 kg

Limits (* marks each one that the lot is over)
  Factor          Basis         Found   Grade I  Grade II  Grade III
  moisture        wet weight   13.40%  * 12.00%  * 13.00%     14.00%
  stones          whole lot     0.62%   * 0.25%   * 0.50%      1.00%
  foreign matter  whole lot     1.50%   * 0.75%     1.50%      2.50%
  broken          clean grain   2.60%   * 2.00%     4.00%      6.00%
  damaged         clean grain   1.71%     2.00%     4.00%      6.00%
  total defects   whole lot     5.74%   * 4.00%     7.00%   no limit

Defects
  Defect     Sample         Picked mg  Of sample  Of lot
  stones     whole lot           3100      0.62%   0.62%
  chaff      whole lot           4400      0.88%   0.88%
  broken     clean grain         2600      2.60%   2.57%
  damaged    whole kernels        260      1.30%   1.25%
  weevilled  whole kernels         90      0.45%   0.44%

Samples, in mg
  Sample         Weight  Picked    Rest  Lost  Allowed loss
  whole lot      500000    7500  492200   300          1000
  clean grain    100000    2600   97350    50           200
  whole kernels   20000     350   19630    20           100
