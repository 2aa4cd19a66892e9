#include "calibration.h"

#define SHUNT_MIDSCALE 32768

/* The amplifier's gain differs a little between the two directions. */
#define CHARGE_MICROAMPS_PER_COUNT 6128
#define DISCHARGE_MICROAMPS_PER_COUNT 6086

#define MICROVOLTS_PER_COUNT 4985
#define OFFSET_MILLIVOLTS 12

/* How far above midscale the shunt reads with no current, at every 16 C from -40 C. */
#define ZERO_STEP 32
static const int32_t zero_counts[] = {3, 5, 8, 12, 17, 23, 30, 38, 47};

static int32_t divide_rounded(int64_t n, int32_t d)
{
    return (int32_t)((n < 0 ? n - d / 2 : n + d / 2) / d);
}

int32_t cal_milliamps(uint16_t shunt, uint8_t temperature)
{
    int row = temperature / ZERO_STEP;
    int part = temperature % ZERO_STEP;

    /* Both are scaled by ZERO_STEP, so that interpolating loses nothing. */
    int32_t zero = zero_counts[row] * (ZERO_STEP - part) + zero_counts[row + 1] * part;
    int32_t signal = ((int32_t)shunt - SHUNT_MIDSCALE) * ZERO_STEP - zero;

    int32_t gain = signal > 0 ? CHARGE_MICROAMPS_PER_COUNT : DISCHARGE_MICROAMPS_PER_COUNT;
    return divide_rounded((int64_t)signal * gain, 1000 * ZERO_STEP);
}

int32_t cal_millivolts(uint16_t voltage)
{
    return divide_rounded((int64_t)voltage * MICROVOLTS_PER_COUNT, 1000) + OFFSET_MILLIVOLTS;
}
