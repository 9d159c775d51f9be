// The volunteers' numbers, and who stands where.
import ./morning { Post, volunteer_count }

pub type Volunteer = Int where 1 <= it <= volunteer_count
pub const every_volunteer: List<Volunteer> = List.filled_by(volunteer_count, i => Volunteer(i + 1))

// Where each volunteer stands. It's none for one who's free.
pub data Roster { posts: [Post?; volunteer_count] = [none; volunteer_count] }

pub fn Roster.move(edit self, from: Post?, to: Post?) -> Volunteer {
  // It's whoever stood there, or for a new post the free one with the lowest number.
  claim old @posts[result - 1] == from and every i in 0..result - 1 { old @posts[i] != from }

  // Everybody else keeps their number and their post.
  claim every i in 0..volunteer_count {
    @posts[i] == if i == result - 1 { to } else { old @posts[i] }
  }

  index = @posts.find(from) else panic("the morning would have refused this move")
  @posts[index] = to
  index + 1
}

pub fn Roster.who_is_at(self, post: Post) -> Volunteer? { Volunteer((try @posts.find(post)) + 1) }
