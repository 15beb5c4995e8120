// The field for the day that a drill was held.
import time
import ../../share/days

// Stet stops a year such as 0027 before the server sees it, with a message that gives no limit.
pub view DayField(...input) {
  var is_too_early = false

  <div>
    <label>
      "Held on"
      <input
        type="date"
        required
        on.input={
          @is_too_early = time.Date.parse(value) is some(day) and day.year < days.first_year
        }
        form-problem={if @is_too_early { days.too_early }}
        ...
      />
    </label>
  </div>
}
