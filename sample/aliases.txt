# Her married name, from the marriage record of 1995.
OKAFOR IDA = BRANDT IDA
