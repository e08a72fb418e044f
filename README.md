# floatset
Sets of actual F32 or F64 values, with arithmetic that predicts what the machine can produce from them.
