// An item's verdicts, and the form in which a reviewer gives one.
import avatar { Avatar }
import calls
import locale
import ../../src/items { ItemFile }
import ../../src/reviews { Reading, ShownReview }

pub view Verdicts(file: ItemFile) {
  <section class="card stack" id="verdicts">
    <h2>"Verdicts"</h2>
    if file.reviews.is_empty() { <p class="muted">"No verdict has been recorded."</p> }
    for review in file.reviews { <ReviewEntry review={review}/> }
    if file.review_refusal is some(reason) {
      <p class="muted your-turn">{reason}</p>
    } else {
      <VerdictForm reading={file.reading}/>
    }
  </section>
}

view ReviewEntry(review: ShownReview) {
  counts = review.force is :counts

  <article class="review" class.lapsed={not counts}>
    <Avatar name={review.reviewer}/>
    <div>
      <div class="row">
        <strong>{review.reviewer}</strong>
        <span
          class="badge verdict"
          class.success={counts and review.verdict is :approved}
          class.danger={counts and review.verdict is :changes_requested}
        >
          {review.verdict.label}
        </span>
        <small class="muted end">"Rev. {review.revision} · {locale.date_time(review.at)}"</small>
      </div>
      if not review.comment.is_blank() { <p class="comment">{review.comment}</p> }
      match review.force {
        :counts => {}
        :void => <small class="why danger">
          "Void, since {review.reviewer} then signed on to this item or its source."
        </small>
        :out_of_date if review.is_before_revision => <small class="why">
          "Out of date, since this item or its source has been revised."
        </small>
        :out_of_date => <small class="why">"Out of date. The history below says why."</small>
        :replaced => <small class="why">"Replaced by their later verdict."</small>
      }
    </div>
  </article>
}

view VerdictForm(reading: Reading) {
  live decision = calls.deciding_on(reading)

  <form
    class="your-turn"
    on.submit={
      await Server.reviews.record(@decision.seen, form)
      form.reset()
    }
  >
    <fieldset>
      <legend>"Your verdict"</legend>
      <div class="row">
        <label><input type="radio" name="verdict" value="approved" required/> "Approve"</label>
        <label>
          <input type="radio" name="verdict" value="changes_requested"/> "Request changes"
        </label>
      </div>
    </fieldset>
    <div>
      <label>
        "Comment"
        <textarea name="comment" placeholder="What you checked, or what has to change"></textarea>
      </label>
    </div>
    <footer><button class="primary">"Record verdict"</button></footer>
  </form>
}
