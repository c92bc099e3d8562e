expect length_text(0) == "0" and length_text(100_0000) == "100" and length_text(625) == "0.0625"
expect percent_text(0, 0) == "none" and percent_text(2, 3) == "66.67%"
expect length_text(12_5000) == "12.5" and length_text(10_0100) == "10.01"
expect length_text(1_000_000_000_000_000_000_001) == "100000000000000000.0001"
expect percent_text(1, 20_000) == "0.01%" and percent_text(1, 20_001) == "0.00%"
expect percent_text(101, 10_000) == "1.01%"
