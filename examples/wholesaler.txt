2024: repay 725.05
Claimed 227,800.40 during the year, on an estimate of 80%. The true share is 70%.
year  purchase   reason       from    to      amount       total
2024  stock      provisional    0%  100%   42,000.00   42,000.00
2024  stock      settlement   100%  100%        0.00   42,000.00
2024  audit      provisional    0%   80%    1,000.40    1,000.40
2024  audit      settlement    80%   70%     -125.05      875.35
2024  forklift   provisional    0%   80%    4,800.00    4,800.00
2024  forklift   settlement    80%   70%     -600.00    4,200.00
2024  warehouse  provisional    0%   90%  180,000.00  180,000.00
2024  warehouse  settlement    90%   90%        0.00  180,000.00

2025: repay 180.00
Claimed 0.00 during the year, on an estimate of 70%. The true share is 55%.
year  purchase   reason      from   to   amount       total
2025  forklift   yearly use   70%  55%  -180.00    4,020.00
2025  warehouse  yearly use   90%  90%     0.00  180,000.00

2026: repay 5,280.00
Claimed 0.00 during the year, on an estimate of 55%. The true share is 78%.
year  purchase   reason              from    to     amount       total
2026  forklift   yearly use           70%   78%       0.00    4,020.00
2026  forklift   sale, 2 years left   70%  100%     720.00    4,740.00
2026  warehouse  yearly use           90%   60%  -6,000.00  174,000.00

2027: still open
Claimed 702.00 during the year, on an estimate of 78%.
year  purchase  reason       from   to  amount   total
2027  software  provisional    0%  78%  702.00  702.00
