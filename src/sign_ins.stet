// Tells a loom's connection when the loom has signed in on another. It's the store that shuts an
// older session out. This is so that its connection doesn't wait to find out.
import tasks
import ./state { Session }
import ./units { Name }

pub data SignIn { session: Session, replaced: tasks.Notify }

pub shared port SignIns = Register

pub port type Register { newest: Map<Name, SignIn> = Map() }

pub fn Register.new() -> Register { Register {} }

// Sign-ins that were saved together may get here in either order.
internal fn Register.enter(edit self, sign_in: SignIn) {
  if @has_newer(sign_in.session) { return }
  if @newest.get(sign_in.session.loom) is some(older) { older.replaced.wake_all() }
  @newest[sign_in.session.loom] = sign_in
}

internal fn Register.has_newer(self, session: Session) -> Bool {
  @newest.get(session.loom) is some(newest) and newest.session.number > session.number
}

// Replaces the loom's older sign-in.
pub fn SignIn.new(session: Session) -> SignIn {
  sign_in = SignIn { session, replaced: tasks.Notify.new() }
  SignIns.enter(sign_in)
  sign_in
}

pub fn SignIn.is_replaced(self) -> Bool { SignIns.has_newer(@session) }
