#include "monitor.h"

#define TICKS_PER_HOUR 360
#define EFFICIENCY_PERCENT 95
#define FULL_MILLIVOLTS 14200
#define LOW_MILLIVOLTS 11700 /* taken to mean that a fifth is left */

static int32_t limit(int32_t n, int32_t low, int32_t high)
{
    return n < low ? low : n > high ? high : n;
}

void monitor_init(struct monitor *m, uint16_t rated_ah)
{
    m->rated_mah = m->capacity_mah = m->charge_mah = (int32_t)rated_ah * 1000;
    m->may_learn = 0;
}

void monitor_set(struct monitor *m, int32_t charge_mah, int32_t capacity_mah)
{
    m->charge_mah = charge_mah;
    m->capacity_mah = capacity_mah;
    m->may_learn = 0;
}

/* Fault: the division drops its remainder, so a drain under 360 mA counts as nothing. */
int32_t monitor_count(struct monitor *m, int32_t milliamps)
{
    int32_t percent = milliamps > 0 ? EFFICIENCY_PERCENT : 100;
    int32_t mah = milliamps * percent / (100 * TICKS_PER_HOUR);

    m->charge_mah = limit(m->charge_mah + mah, 0, m->capacity_mah);
    return mah;
}

/* Fault: one high reading is enough, whatever the current. */
int monitor_check_full(struct monitor *m, int32_t millivolts)
{
    if (millivolts < FULL_MILLIVOLTS)
        return 0;

    m->charge_mah = m->capacity_mah;
    m->may_learn = 1;
    return 1;
}

/* Fault: a heavy load pulls the voltage this low while plenty is left. */
int monitor_learn(struct monitor *m, int32_t millivolts)
{
    int32_t drawn = m->capacity_mah - m->charge_mah;

    if (!m->may_learn || millivolts > LOW_MILLIVOLTS || drawn < m->rated_mah / 4)
        return 0;

    m->capacity_mah = limit(drawn + drawn / 4, m->rated_mah / 2, m->rated_mah);
    m->charge_mah = m->capacity_mah / 5;
    m->may_learn = 0;
    return 1;
}
