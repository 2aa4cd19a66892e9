/* Turns the converters' counts into a current and a voltage, using the constants
 * that were measured on the bench for this boat's shunt and voltage divider. */
#ifndef CALIBRATION_H
#define CALIBRATION_H

#include <stdint.h>

/* Positive while charging. The temperature is in half degrees above -40 C. */
int32_t cal_milliamps(uint16_t shunt, uint8_t temperature);

/* The converter has 12 bits. */
int32_t cal_millivolts(uint16_t voltage);

#endif
