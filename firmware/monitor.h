/* The boat's old battery monitor. Every ten seconds, its main loop calibrates one
 * reading and calls monitor_count, monitor_check_full and monitor_learn, in that order.
 *
 * Its faults are marked, and are left in on purpose: this is the firmware that the
 * new estimator is compared with. */
#ifndef MONITOR_H
#define MONITOR_H

#include <stdint.h>

struct monitor {
    int32_t rated_mah;
    int32_t capacity_mah;
    int32_t charge_mah;   /* on the display, from 0 to capacity_mah */
    uint8_t may_learn;    /* it has been full since it last learned */
};

/* Starts with a full battery of the rated capacity. */
void monitor_init(struct monitor *m, uint16_t rated_ah);

/* Takes the crew's figures. It learns no capacity until it next finds the battery full. */
void monitor_set(struct monitor *m, int32_t charge_mah, int32_t capacity_mah);

/* Returns the mAh that it counted, even if the display had no room to move. */
int32_t monitor_count(struct monitor *m, int32_t milliamps);

/* Each returns 1 if it set the charge from the voltage, even to what it already was. */
int monitor_check_full(struct monitor *m, int32_t millivolts);
int monitor_learn(struct monitor *m, int32_t millivolts);

#endif
