// The shape that stands for each mark, so that they differ by more than color.
import icons { Icon }
import ./entry { Mark }

pub view Badge(mark: Mark) {
  match mark {
    :untouched => {}
    :begun => <Icon name={icons.spool}/>
    :unchecked => <Icon name={icons.hourglass}/>
    :closed => <Icon name={icons.check}/>
    :finest => <Icon name={icons.heart}/>
  }
}
