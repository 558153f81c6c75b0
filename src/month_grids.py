"""The Python side of month_grids.stet."""
import calendar


def weeks_of(months):
    # A Calendar of our own doesn't depend on the module's global first weekday.
    grids = calendar.Calendar(calendar.MONDAY)
    return [grids.monthdayscalendar(month.year, month.month) for month in months]
